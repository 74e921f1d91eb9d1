
2715525434 7085 9 2 4616
