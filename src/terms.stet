// A loan's dates and conditions, and how an onward loan has to fit inside the one before it.
import json { Json }
import sql { Row }
import ./conditions { Condition, Conditions, is_as_strict }
import ./days { Day, TravelDays }

pub data Terms is Json, Row {
  starts_on: Day,           // The first day that the figures may leave the lender.
  due_on: Day,              // The day that they have to be back with the lender.
  travel_days: TravelDays,  // The journey from the borrower back to the lender.
  conditions: Conditions,
}

// All that a deadline depends on. It has no text, so a plan can afford one for every link.
pub data Schedule is Row { starts_on: Day, due_on: Day, travel_days: TravelDays }

pub fn Terms.schedule(self) -> Schedule {
  Schedule { starts_on: @starts_on, due_on: @due_on, travel_days: @travel_days }
}

// The last day that the figures can leave the borrower, and still be back when they're due.
pub fn Terms.leave_by(self) -> Day { @due_on.plus(-@travel_days) }

pub fn Terms.has_time_to_return(self) -> Bool { @starts_on <= @leave_by() }

pub fn Terms.has_days_outside(self, other: Terms) -> Bool {
  @starts_on < other.starts_on or @due_on > other.due_on
}

pub type Misfit = starts_too_early | ends_too_late(by_days: Int) | loosens(Condition)

// Says why figures that were borrowed under `earlier` can't be lent on under these terms.
pub fn Terms.misfit(self, earlier: Terms) -> Misfit? {
  claim (result is none) == fits_inside(self, earlier)

  if @conditions.loosens(earlier.conditions) is some(condition) { return :loosens(condition) }
  if @starts_on < earlier.starts_on { return :starts_too_early }

  excess = @due_on.number - earlier.leave_by().number
  if excess > 0 { :ends_too_late(excess) } else { none }
}

pub spec fn fits_inside(onward: Terms, earlier: Terms) -> Bool {
  earlier.starts_on.number <= onward.starts_on.number
    and onward.due_on.number + earlier.travel_days <= earlier.due_on.number
    and is_as_strict(onward.conditions, earlier.conditions)
}

// If any loan in a chain ends on time, there's time for each journey from its lender to the owner,
// before the owner's own loan is due.
pub proof fn every_link_leaves_time_to_get_home(chain: [Terms], link: Int) {
  require every at in 1..chain.size { fits_inside(chain[at], chain[at - 1]) }
  require 0 <= link < chain.size

  claim chain[link].due_on.number + chain[..link].sum(loan => loan.travel_days)
    <= chain[0].due_on.number

  if link > 0 { every_link_leaves_time_to_get_home(chain, link - 1) }
}
