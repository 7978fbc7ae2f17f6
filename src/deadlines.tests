import ./custody { chain_at }
import ./days { march }

fn in_march(starts: Int, due: Int, travel_days: TravelDays) -> Schedule {
  Schedule { starts_on: march(starts), due_on: march(due), travel_days }
}

fn deadline(leave_by: Int, back_by: Int) -> Deadline {
  Deadline { leave_by: march(leave_by), back_by: march(back_by) }
}

test "each link's deadline allows for the journeys above it" {
  chain = [in_march(1, 30, 3), in_march(1, 27, 2), in_march(1, 25, 0)]
  expect along(chain, march(20)) == [deadline(17, 20), deadline(15, 17), deadline(15, 15)]
  expect along([], march(20)).is_empty()
}

test "a loan that's due sooner keeps its own deadline" {
  chain = [in_march(1, 30, 3), in_march(1, 10, 2)]
  expect along(chain, march(20)) == [deadline(17, 20), deadline(8, 10)]
  expect along(chain, march(300_000)) == [deadline(27, 30), deadline(8, 10)]
}

// The loan is from March 5 to 30, and the figures have to leave by `leave_by`.
fn is_spoiled(date: Int, travel_days: TravelDays, leave_by: Int) -> Bool {
  deadline(leave_by, leave_by + 3).spoils(Span.around(march(date), travel_days), in_march(5, 30, 3))
}

test is_spoiled {
  16, 0, 17 => false  // It ends at dawn on the day that they leave.
  17, 0, 17 => true
  15, 1, 17 => false
  16, 1, 17 => true
  26, 0, 17 => true   // They don't come back afterward.
  31, 0, 17 => false  // It's under a later loan.
  3, 0, 2   => false  // It's under an earlier one.
}

// Here the borrower has the figures again, four days after they leave.
fn is_spoiled_by_break(date: Int, travel_days: TravelDays, leave_by: Int) -> Bool {
  performance = Span.around(march(date), travel_days)
  deadline(leave_by, leave_by + 1).spoils(performance, in_march(5, 30, 1), march(leave_by + 4))
}

test is_spoiled_by_break {
  16, 0, 17 => false
  17, 0, 17 => true
  20, 0, 17 => true
  21, 0, 17 => false  // They're back that day.
  21, 1, 17 => true
  18, 9, 17 => true   // Its trip takes in the whole break.
  4, 0, 3   => false  // It's under an earlier loan.
  5, 0, 3   => true
}

test "a loan resumes if its figures can get there and back, and what starts later is untouched" {
  (season, free_on) = (in_march(1, 90, 2), march(10))
  expect lent_back([season], free_on) == :resumes(march(12))
  expect lent_back([season, in_march(11, 18, 3)], free_on) == :resumes(march(15))
  expect lent_back([season, in_march(11, 17, 3)], free_on) == :ends
  expect lent_back([season, in_march(12, 50, 3)], free_on) == :untouched
  expect lent_back([season, in_march(12, 50, 3), in_march(12, 40, 1)], free_on) == :untouched
  expect lent_back([season], march(300_000)) == :ends
}

test "the earliest return counts the part of a journey that's already made" {
  // Each link takes three days, and the last journey began on March 1.
  expect earliest_return(chain_at([]).links, march(2), none) == march(2)
  expect earliest_return(chain_at([:borrowed, :borrowed]).links, march(2), none) == march(8)
  expect earliest_return(chain_at([:borrowed, :homebound]).links, march(2), none) == march(7)
  expect earliest_return(chain_at([:borrowed, :homebound]).links, march(9), none) == march(12)
  expect earliest_return(chain_at([:borrowed, :outbound]).links, march(2), none) == march(10)
}

test "a trip only holds up a figure that's in hand, and only until it ends" {
  expect earliest_return([], march(2), march(5)) == march(5)
  expect earliest_return(chain_at([:borrowed, :borrowed]).links, march(2), march(5)) == march(11)
  expect earliest_return(chain_at([:borrowed, :borrowed]).links, march(2), march(1)) == march(8)
  expect earliest_return(chain_at([:borrowed, :homebound]).links, march(2), march(5)) == march(7)
  expect earliest_return(chain_at([:borrowed, :outbound]).links, march(2), march(5)) == march(10)
}
