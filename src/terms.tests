import ./days { march }

pub fn in_march(starts: Int, due: Int, travel_days: TravelDays) -> Terms {
  Terms { starts_on: march(starts), due_on: march(due), travel_days, conditions: Conditions {} }
}

test "an onward loan may fill the earlier one, up to the day that the figures have to leave" {
  earlier = Terms { ..in_march(5, 30, 3), conditions: Conditions { onward_links: 1 } }
  expect in_march(5, 27, 10).misfit(earlier) is none
  expect in_march(5, 28, 0).misfit(earlier) == :ends_too_late(1)
  expect in_march(4, 27, 0).misfit(earlier) == :starts_too_early
  expect in_march(5, 27, 0).misfit(in_march(5, 30, 3)) == :loosens(:onward_links)
}

test "a loan has to be as long as its return journey" {
  expect in_march(5, 5, 0).has_time_to_return() and in_march(5, 7, 2).has_time_to_return()
  expect not in_march(5, 6, 2).has_time_to_return() and not in_march(5, 4, 0).has_time_to_return()
}
