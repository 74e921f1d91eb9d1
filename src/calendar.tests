test "a time is read with any offset, and written in Indian time" {
  expect Time.read("2027-02-28T20:00:00Z")?.text() == "2027-03-01T01:30:00+05:30"
}

test "a time is never rounded or guessed" {
  expect Time.read(
    each(
      "2027-03-01T06:30:01+05:30",
      "2027-03-01T06:30:00.5+05:30",
      "2027-03-01T06:30:00",
      "1969-03-01T06:30:00Z",
      "9999-03-01T06:30:00Z",
    )
  ) is none
}

test "every time reads back" (given: Time) { expect Time.read(given.text()) == given }

fn minute_of(text: Str) -> Int { Time.read(text)?.minute else panic("that's a time") }

test "days and nights go by Indian time" {
  period = Period { first_day: time.Date { year: 2027, month: 3, day: 1 }, days: 2 }
  expect period.start().text() == "2027-03-01T00:00:00+05:30"
  expect not period.has(Time { minute: minute_of("2027-02-28T23:59:00+05:30") })
  expect period.has(period.start())
  expect period.has(Time { minute: minute_of("2027-03-02T23:59:00+05:30") })
  expect not period.has(Time { minute: minute_of("2027-03-03T00:00:00+05:30") })
  expect period.night(1).from == minute_of("2027-03-02T22:00:00+05:30")
  expect period.night(1).until == minute_of("2027-03-03T06:00:00+05:30")
}
