// Calendar days. They're dates in JSON and SQL, and numbers in the rules.
import time { Date }

pub data Day { number: time.DayNumber }
pub Day is Ordered

// One journey's length.
pub type TravelDays = Int where 0 <= it <= 365

pub Day is Shown {
  fn text(self) -> Text { "{Date.from_day_number(@number)}" }
}

pub fn Day.is_in_range(self) -> Bool { 1900 <= Date.from_day_number(@number).year <= 2999 }

// A day that's read is far enough from the calendar's ends to add any chain's journeys to it.
pub Day is FromText {
  misfit = "must be a date such as 2027-03-01, from 1900 to 2999"

  fn read(text: Str) -> Day? {
    date = try Date.parse(text)
    day = Day { number: date.day_number() }
    if day.is_in_range() { day } else { none }
  }
}

pub fn Day.plus(self, days: Int) -> Day { Day { number: @number + days } }

// Java is at UTC+7 all year.
pub fn today() -> Day { Day { number: time.date(Clock.now() + 7h).day_number() } }
