import tasks

// Days past the 31st run on into April.
pub fn march(day: Int) -> Day { (Day.read("2027-02-28") else panic("it's a date")).plus(day) }

// The opposite of `march`.
pub fn day_of(date: Day) -> Int { date.number - march(0).number }

test "a day is read and written as a date" {
  expect "{march(1)}" == "2027-03-01" and Day.read("2027-04-01") == march(32)
  expect Day.read(each("2027-02-29", "0000-01-01", "9999-12-31", "")) is none
}

test "the day changes at midnight in Java" {
  expect today() == march(1)
  _ = tasks.sleep(8h)  // It's now just after 17:00 UTC.
  expect today() == march(2)
}
