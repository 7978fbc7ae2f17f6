// Works out when each link of a chain has to give a figure up, for it to be home on a given day,
// and when each has it again if it's lent back.
import json { Json }
import sql { Row }
import ./custody { Link }
import ./days { Day, TravelDays }
import ./terms { Schedule }

// The last days for the figures to leave a loan's borrower, and to reach its lender.
pub data Deadline is Json { leave_by: Day, back_by: Day }

// Returns a deadline for each loan. The chain starts with the loan of whoever needs the figures.
pub fn along(chain: [Schedule], needed_on: Day) -> List<Deadline> {
  claim is_workable(result, chain, needed_on) and has_no_slack(result, chain, needed_on)

  // Any borrower who keeps their deadline leaves time for the whole journey home.
  claim every at in 0..chain.size {
    result[at].leave_by.number + chain[..at + 1].sum(loan => loan.travel_days) <= needed_on.number
  }

  var deadlines = List<Deadline>(), wanted_by = needed_on
  for loan in chain {
    back_by = min(loan.due_on, wanted_by)
    wanted_by = back_by.plus(-loan.travel_days)
    deadlines.push(Deadline { leave_by: wanted_by, back_by })
  }

  deadlines
}

pub fn at_end_of(chain: [Schedule], needed_on: Day) -> Deadline {
  require chain.size > 0

  claim along(chain, needed_on).last() == result
  claim result.leave_by.number <= chain[chain.size - 1].due_on.number
  claim result.leave_by.number + chain.sum(loan => loan.travel_days) <= needed_on.number

  along(chain, needed_on)[chain.size - 1]
}

// The day by which a link's lender wants the figures, to use them or to send them on.
spec fn wanted_at(at: Int, deadlines: [Deadline], needed_on: Day) -> Int {
  if deadlines.get(at - 1) is some(above) { above.leave_by.number } else { needed_on.number }
}

spec fn is_workable(deadlines: [Deadline], chain: [Schedule], needed_on: Day) -> Bool {
  deadlines.size == chain.size and every at in 0..chain.size {
    deadlines[at].leave_by.number + chain[at].travel_days <= deadlines[at].back_by.number
      and deadlines[at].back_by.number <= chain[at].due_on.number
      and deadlines[at].back_by.number <= wanted_at(at, deadlines, needed_on)
  }
}

spec fn has_no_slack(deadlines: [Deadline], chain: [Schedule], needed_on: Day) -> Bool {
  deadlines.size == chain.size and every at in 0..chain.size {
    deadlines[at].leave_by.number + chain[at].travel_days == deadlines[at].back_by.number
      and (deadlines[at].back_by == chain[at].due_on
        or deadlines[at].back_by.number == wanted_at(at, deadlines, needed_on))
  }
}

// No other deadlines that work would let any borrower keep the figures a day longer.
pub proof fn nobody_is_hurried(
  chain: [Schedule],
  needed_on: Day,
  ours: [Deadline],
  other: [Deadline],
  at: Int,
) {
  require has_no_slack(ours, chain, needed_on), is_workable(other, chain, needed_on)
  require 0 <= at < chain.size

  claim other[at].leave_by.number <= ours[at].leave_by.number

  if at > 0 { nobody_is_hurried(chain, needed_on, ours, other, at - 1) }
}

// A performance has its figures from `needed_on`, and they can next set out on `free_on`.
pub data Span is Json, Row { needed_on: Day, free_on: Day }

// A play runs through the night, so its figures only leave the venue on the next day.
pub fn Span.around(date: Day, travel_days: TravelDays) -> Span {
  Span { needed_on: date.plus(-travel_days), free_on: date.plus(1 + travel_days) }
}

pub fn Span.is_at_home(self) -> Bool { @free_on.number - @needed_on.number == 1 }

pub proof fn at_home_means_no_travel(date: Day, travel_days: TravelDays) {
  claim if Span.around(date, travel_days) returns span { span.is_at_home() == (travel_days == 0) }
}

// The earliest night from today on that two performances both need their figures.
pub fn Span.first_shared_night(self, other: Span, today: Day) -> Day? {
  claim if result is some(night) { night >= today and @has(night) and other.has(night) }
  claim every night: Day {
    if night >= today and @has(night) and other.has(night) {
      result is some(earliest) and earliest <= night
    }
  }

  first = max(max(@needed_on, other.needed_on), today)
  if first < min(@free_on, other.free_on) { first } else { none }
}

spec fn Span.has(self, night: Day) -> Bool { @needed_on.number <= night.number < @free_on.number }

// What becomes of a loan whose figures are brought home.
pub type Fate =
  | untouched     // It only starts once they're on their way down again.
  | resumes(Day)  // It has a break, and its borrower has them again on this day.
  | ends

pub fn Fate.resumes_on(self) -> Day? {
  if self is :resumes(day) { day } else { none }
}

// The fate of the chain's last loan, if its first lender sends the figures back down on `free_on`.
pub fn lent_back(chain: [Schedule], free_on: Day) -> Fate {
  require chain.size > 0

  spec own = chain[chain.size - 1]
  spec arrival = free_on.number + chain.sum(loan => loan.travel_days)
  claim (result == :untouched) == any at in 0..chain.size {
    chain[at].starts_on.number >= free_on.number + chain[..at].sum(loan => loan.travel_days)
  }

  // A figure is promised back for the day that it can get there, and only if it can come home
  // again.
  claim if result is :resumes(day) {
    day.number == arrival and arrival + own.travel_days <= own.due_on.number
  }

  claim if result == :ends { arrival + own.travel_days > own.due_on.number }

  var in_hand_on = free_on
  for loan in chain {
    if loan.starts_on >= in_hand_on { return :untouched }
    in_hand_on = in_hand_on.plus(loan.travel_days)
  }

  last = chain[chain.size - 1]
  if in_hand_on <= last.due_on.plus(-last.travel_days) { :resumes(in_hand_on) } else { :ends }
}

// True if a borrower can't both keep this deadline and use the loan's figures in the performance.
// Without `resumes_on`, they don't get the figures again.
pub fn Deadline.spoils(self, performance: Span, loan: Schedule, resumes_on: Day? = none) -> Bool {
  // On some night of the loan, the performance would have figures that should be away.
  claim result == any night: Int {
    is_night_of(performance, loan, night)
      and night >= @leave_by.number
      and if resumes_on is some(end) { night < end.number }
  }

  first = max(max(performance.needed_on, loan.starts_on), @leave_by)
  prove is_night_of(performance, loan, first.number)
    == (first < performance.free_on and first <= loan.due_on)
  if resumes_on is some(day) and first >= day { return false }
  first < performance.free_on and first <= loan.due_on
}

spec fn is_night_of(performance: Span, loan: Schedule, night: Int) -> Bool {
  performance.needed_on.number <= night < performance.free_on.number
    and loan.starts_on.number <= night <= loan.due_on.number
}

// A performance that the plan leaves alone is over in time for its figures to travel back from the
// venue, along the whole chain, and on to the planner's own venue by the planner's date.
pub proof fn spared_performances_leave_time(
  chain: [Schedule],
  planners_date: Day,
  planners_travel: TravelDays,
  date: Day,
  travel: TravelDays,
  deadline: Deadline,
) {
  require chain.size > 0
  require deadline == at_end_of(chain, Span.around(planners_date, planners_travel).needed_on)

  loan = chain[chain.size - 1]
  performance = Span.around(date, travel)
  claim if loan.starts_on <= date <= loan.due_on and not deadline.spoils(performance, loan) {
    date.number + travel + chain.sum(link => link.travel_days) + planners_travel
      < planners_date.number
  }

  // If it ran any later, this is a night on which it would be spoiled.
  prove if loan.starts_on <= date <= loan.due_on and deadline.leave_by < performance.free_on {
    is_night_of(performance, loan, max(date.number, deadline.leave_by.number))
  }
}

// A performance that a break spares is over in time for its figures to reach the planner, or only
// needs them once they've come back down the whole chain.
pub proof fn a_break_lets_nobody_down(
  chain: [Schedule],
  planners: Span,
  borrowers: Span,
  deadline: Deadline,
  resumes_on: Day,
) {
  require chain.size > 0, borrowers.needed_on < borrowers.free_on
  require deadline == at_end_of(chain, planners.needed_on)
  require planners.needed_on < planners.free_on
  require lent_back(chain, planners.free_on) == :resumes(resumes_on)

  loan = chain[chain.size - 1]
  journey = chain.sum(link => link.travel_days)
  is_in_loan = loan.starts_on <= borrowers.needed_on <= loan.due_on
  claim if is_in_loan and not deadline.spoils(borrowers, loan, resumes_on) {
    borrowers.free_on.number + journey <= planners.needed_on.number
      or planners.free_on.number + journey <= borrowers.needed_on.number
  }
}

// Take a loan that a plan covers, and a borrower's performance that shares a night with the
// planner's. The plan spoils it just if it has a night of the loan, so a clash only asks that.
pub proof fn a_clash_shows_what_the_plan_does(
  chain: [Schedule],
  planners: Span,
  borrowers: Span,
  night: Day,
  deadline: Deadline,
  fate: Fate,
) {
  require chain.size > 0, planners.has(night), borrowers.has(night)
  require deadline == at_end_of(chain, planners.needed_on)
  require fate == :ends or fate == lent_back(chain, planners.free_on)

  loan = chain[chain.size - 1]
  claim if fate != :untouched and loan.starts_on <= loan.due_on {
    deadline.spoils(borrowers, loan, fate.resumes_on())
      == (loan.starts_on < borrowers.free_on and loan.due_on >= borrowers.needed_on)
  }
}

// Nobody is promised figures that their own lender won't have again, in time to send them on.
pub proof fn the_loan_above_resumes_too(chain: [Schedule], free_on: Day, below: Fate, above: Fate) {
  require chain.size > 1
  require below == lent_back(chain, free_on), above == lent_back(chain[..chain.size - 1], free_on)

  (parent, loan) = (chain[chain.size - 2], chain[chain.size - 1])
  ends_in_time = loan.due_on.number + parent.travel_days <= parent.due_on.number
  claim if ends_in_time and below is :resumes(day) {
    above is :resumes(earlier) and earlier.number + loan.travel_days == day.number
  }
}

// Returns the first day that a figure could reach the first link's lender, if everyone hurried.
// `trip_end` is when its holder is back with it, if they've begun a trip. With no links, it's the
// holder who wants it.
pub fn earliest_return(links: [Link], today: Day, trip_end: Day?) -> Day {
  // Every journey counts. One that's outward has to be finished first, and one that's homeward is
  // already partly made, but a figure that's late still can't have arrived before today.
  claim result.number
    == today.number + links.sum(link => link.travel_days) + match links.last() {
      some(link) if link.stage == :outbound => link.travel_days - days_traveled(link, today)
      some(link) if link.stage == :homebound => -days_traveled(link, today)
      else => max((trip_end else today).number - today.number, 0)
    }

  claim result >= today

  sets_out_on = max(today, trip_end else today)  // If it's in its holder's hands.
  last = links.last() else return sets_out_on
  arrives_on = max(today, last.since.plus(last.travel_days))  // If it's traveling now.
  with_last_lender = match last.stage {
    :homebound => arrives_on
    :outbound => arrives_on.plus(last.travel_days)
    :borrowed => sets_out_on.plus(last.travel_days)
    :promised | :returned | :canceled => panic("a chain's links are all away")
  }

  with_last_lender.plus(links[..links.size - 1].sum(link => link.travel_days))
}

spec fn days_traveled(link: Link, today: Day) -> Int {
  min(today.number - link.since.number, link.travel_days)
}

// A plan never says that a figure in hand is too far away, while its holder's deadline is ahead and
// they'll be back from any trip by then.
pub proof fn a_deadline_ahead_is_possible(
  links: [Link],
  chain: [Schedule],
  needed_on: Day,
  today: Day,
  trip_end: Day?,
  deadline: Deadline,
  soonest: Day,
) {
  require links.size > 0, links[links.size - 1].stage == :borrowed
  require links.map(link => link.travel_days) == chain.map(loan => loan.travel_days)
  require deadline == at_end_of(chain, needed_on),
    soonest == earliest_return(links, today, trip_end)

  claim if max(today, trip_end else today) <= deadline.leave_by { soonest <= needed_on }
}
