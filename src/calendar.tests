test "a time is read with any offset, and written in Indian time" {
  expect Time.read("2027-02-28T20:00:00Z")?.text() == "2027-03-01T01:30:00+05:30"
}

test "a time is never rounded or guessed" {
  expect Time.read(
    each(
      "2027-03-01T06:30:01+05:30",
      "2027-03-01T06:30:00.5+05:30",
      "2027-03-01T06:30:00",
      "1969-03-01T06:30:00Z",
      "9999-03-01T06:30:00Z",
    )
  ) is none
}

test "every time reads back" (given: Time) { expect Time.read(given.text()) == given }
