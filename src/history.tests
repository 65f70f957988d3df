fn date_after(day: Int, now: Str) -> Text {
  "{Stamp { day, sequence: 1 }.next(time.parse(now) else panic("a bad time")).date()}"
}

test "a day starts at midnight in Beijing" {
  expect date_after(0, "2027-03-01T15:59:59Z") == "2027-03-01"
  expect date_after(0, "2027-03-01T16:00:00Z") == "2027-03-02"
}

test "history doesn't go back with the clock" {
  expect date_after(365, "1970-06-01T00:00:00Z") == "1971-01-01"
}
