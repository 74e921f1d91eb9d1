ำ+ร์E6pตSๅ2fิศฌyN4฿0]ฃบ:RNV53