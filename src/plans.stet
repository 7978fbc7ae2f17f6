// A plan says how some figures can be brought home, and whose performances that would spoil. It's
// worked out afresh each time. A borrower who has lent figures onward can plan as an owner does.
import error
import json { Json }
import sql { Row }
import server/db { Tx }
import server/http
import server/verbs { Verbs }
import ./access { Caller, FigureId, LoanId, MemberId, PerformanceId, SetId }
import ./custody { Chain }
import ./days { Day, TravelDays }
import ./deadlines { Deadline, Fate, Span }
import ./filters
import ./inputs { FigureIds }
import ./ledger { LoanBelow }
import ./performances { Problem }
import ./sets
import ./terms { Schedule }

pub fn add_routes(edit router: http.Router<MemberId>) {
  router.query("GET /performances/:id/plan", plan_performance)
  router.query("GET /sets/:id/plan", plan_set)
}

data Plan is Json {
  span: Span,
  is_possible: Bool,  // False if there's a problem, or a figure can't be back in time.
  problems: List<Problem>,
  figures_away: List<FigureAway>,
  links: List<PlannedLink>,
  affected_performances: List<Affected>,
}

data FigureAway is Json {
  figure_id: FigureId,
  holder_id: MemberId,
  loan_ids: List<LoanId>,  // From the planner to the holder, who may be the planner on a trip.
  earliest_return: Day,
}

data PlannedLink is Json {
  loan_id: LoanId,
  lender_id: MemberId,
  borrower_id: MemberId,
  figure_ids: List<FigureId>,
  deadline: Deadline,
  resumes_on: Day?,  // When the borrower has the figures again, if the loan only has a break.
  is_cut_short: Bool,
}

// A borrower's performance, with just the figures that it would lose.
data Affected is Json {
  id: PerformanceId,
  borrower_id: MemberId,
  title: Text,
  date: Day,
  span: Span,
  figure_ids: List<FigureId>,
  loan_id: LoanId,
}

fn plan_performance(caller: Caller, edit tx: Tx, id: PerformanceId) -> Plan {
  // Nobody is told to go ahead with a performance that has a problem.
  claim if succeeds {
    any performances.show_performance(_, _, asked) returned view {
      asked == id
        and result.problems == view.problems
        and (view.problems.is_empty() or not result.is_possible)
    }
  }

  view = performances.show_performance(caller, edit tx, id)
  performance = view.performance.value
  performances.check_upcoming(performance.date)
  make_plan(
    edit tx,
    caller,
    performance.span,
    performance.lends_back,
    view.figure_ids,
    view.problems,
  )
}

// A date to try. Without any `figure_id`, it's for the whole set.
data Idea is http.Query {
  date: Day,
  travel_days: TravelDays = 0,
  figure_id: List<FigureId> = [],
  lends_back: Bool = false,
}

fn plan_set(caller: Caller, edit tx: Tx, id: SetId, idea: Idea) -> Plan {
  var figure_ids = sets.own_figure_ids(edit tx, caller, id)
  if not idea.figure_id.is_empty() {
    named = error.check_field("figure_id", FigureIds.of(idea.figure_id), "is given too many times")
    figure_ids = inputs.choose(named, figure_ids)
  }

  performances.check_upcoming(idea.date)
  span = Span.around(idea.date, idea.travel_days)
  make_plan(edit tx, caller, span, idea.lends_back, figure_ids, problems: [])
}

fn make_plan(
  edit tx: Tx,
  caller: Caller,
  span: Span,
  lends_back: Bool,
  figure_ids: [FigureId],
  problems: [Problem],
) -> Plan {
  claim if succeeds {
    is_late = result.figures_away.any(figure => figure.earliest_return > span.needed_on)
    result.problems == problems and result.is_possible != (is_late or problems.size > 0)
  }

  // Nobody is told that they can play at home with a figure that they'll still have on the road.
  claim if succeeds and result.is_possible and span.is_at_home() {
    any ledger.chains(_, _, located) returned chains {
      located == figure_ids and any calendar_of(_, member_id, searched) returned calendar {
        member_id == caller.id and searched == figure_ids and any days.today() returned day {
          every booked in calendar {
            every id, chain in chains {
              if chain.is_in_hand_of(caller.id) and booked.has_left_with(id, day) {
                booked.span.free_on <= span.needed_on
              }
            }
          }
        }
      }
    }
  }

  covered = covered_loans(edit tx, caller, span, lends_back, figure_ids)
  calendars = read_calendars(edit tx, caller.id, span, covered, figure_ids)
  chains = ledger.chains(edit tx, caller, figure_ids)
  figures_away = list_away(caller.id, chains, calendars, days.today())
  is_in_time = figures_away.all(figure => figure.earliest_return <= span.needed_on)
  Plan {
    span,
    is_possible: is_in_time and problems.is_empty(),
    problems,
    figures_away,
    links: covered.map(part => part.link()),
    affected_performances: covered.flat_map(part => part.spoiled(calendars[part.loan.borrower_id])),
  }
}

// ## The loans that a plan covers

pub data Covered { loan: LoanBelow, deadline: Deadline, resumes_on: Day? }

// The loans that a plan takes figures back from. These include loans that are only promised so far.
pub fn covered_loans(
  edit tx: Tx,
  caller: Caller,
  span: Span,
  lends_back: Bool,
  figure_ids: [FigureId],
) -> List<Covered> {
  var covered = List<Covered>(), chains = Map<LoanId, List<Schedule>>()
  for loan in ledger.lent_below(edit tx, caller, figure_ids) {
    chain = chain_to(loan, caller.id, chains)
    chains[loan.id] = chain
    if chain[0].starts_on >= span.free_on { continue }  // The figures only go out afterward.

    fate = if lends_back { deadlines.lent_back(chain, span.free_on) } else { Fate.ends }
    if fate == :untouched { continue }

    deadline = deadlines.at_end_of(chain, span.needed_on)
    covered.push(Covered { loan, deadline, resumes_on: fate.resumes_on() })
  }

  covered
}

// The schedule of each loan from the planner's own down to this one.
fn chain_to(
  loan: LoanBelow,
  planner: MemberId,
  known: Map<LoanId, List<Schedule>>,
) -> List<Schedule> {
  if loan.lender_id == planner { return [loan.schedule] }
  parent_id = loan.parent_id else panic("a loan below the planner's has a parent")
  known[parent_id] + [loan.schedule]
}

fn Covered.link(self) -> PlannedLink {
  PlannedLink {
    loan_id: @loan.id,
    lender_id: @loan.lender_id,
    borrower_id: @loan.borrower_id,
    figure_ids: @loan.figure_ids,
    deadline: @deadline,
    resumes_on: @resumes_on,
    is_cut_short: @deadline.back_by < @loan.schedule.due_on,
  }
}

// Those of its borrower's performances that would lose a figure.
fn Covered.spoiled(self, calendar: [Booked]) -> List<Affected> {
  // Every figure that a performance would lose is shown.
  claim every booked in calendar {
    every id in booked.figure_ids {
      if @loan.figure_ids.has(id) and @deadline.spoils(booked.span, @loan.schedule, @resumes_on) {
        any shown in result { shown.id == booked.id and shown.figure_ids.has(id) }
      }
    }
  }

  // No other performance is, and no other figure.
  claim every shown in result {
    shown.loan_id == @loan.id and shown.figure_ids.size > 0 and any booked in calendar {
      booked.id == shown.id
        and @deadline.spoils(booked.span, @loan.schedule, @resumes_on)
        and every id in shown.figure_ids { booked.figure_ids.has(id) and @loan.figure_ids.has(id) }
    }
  }

  lent = Set.of(@loan.figure_ids)
  calendar.filter_map(booked => {
    if not @deadline.spoils(booked.span, @loan.schedule, @resumes_on) { return none }
    figure_ids = booked.figure_ids.filter(id => lent.has(id))
    if figure_ids.is_empty() { return none }
    some(Affected {
      id: booked.id,
      borrower_id: @loan.borrower_id,
      title: booked.title,
      date: booked.date,
      span: booked.span,
      figure_ids,
      loan_id: @loan.id,
    })
  })
}

// ## Calendars

data Booked is Row {
  id: PerformanceId,
  title: Text,
  date: Day,
  span: Span,
  figure_ids: List<FigureId>,
}

// The calendar of everyone whose performances the plan may spoil, or whose trips it waits for.
fn read_calendars(
  edit tx: Tx,
  planner: MemberId,
  span: Span,
  covered: [Covered],
  figure_ids: [FigureId],
) -> Map<MemberId, List<Booked>> {
  // These include every holder below the planner, since a loan that has started is always covered.
  borrower_ids = Set.of(covered.map(part => part.loan.borrower_id)).keys()
  var calendars = Map.of(borrower_ids, id => (id, calendar_of(edit tx, id, figure_ids)))

  // A plan with travel days may be another stop on the planner's own tour, so it doesn't wait.
  if span.is_at_home() {
    calendars[planner] = calendar_of(edit tx, planner, figure_ids)
  }

  calendars
}

// A member's unfinished performances that have some of these figures, with just those figures.
fn calendar_of(edit tx: Tx, member_id: MemberId, figure_ids: [FigureId]) -> List<Booked> {
  tx.all<Booked>("""
    select id, title, date, needed_on, free_on, figure_ids
    from {access.all_performances()}, lateral (
      select array_agg(figure_id order by figure_id) as figure_ids
      from {access.all_performance_figures()}
      where performance_id = performance.id and {filters.figure_is_among(figure_ids)}
      having count(*) > 0
    ) part
    where member_id = {member_id} and free_on > {days.today()}
    order by date, id
    """)
}

// ## The figures that are away

// The figures that the planner has to wait for. A holder's trips count if their calendar is given.
fn list_away(
  planner: MemberId,
  chains: Map<FigureId, Chain>,
  calendars: Map<MemberId, List<Booked>>,
  today: Day,
) -> List<FigureAway> {
  // No figure is counted on to start for home before its borrower is back with it.
  claim every away in result {
    chains.get(away.figure_id) is some(chain)
      and if not away.loan_ids.is_empty() {
        chain.links.last() is some(last)
          and if last.stage == :borrowed and calendars.get(last.borrower_id) is some(calendar) {
            every booked in calendar {
              if booked.has_left_with(away.figure_id, today) {
                away.earliest_return.number >= booked.span.free_on.number + last.travel_days
              }
            }
          }
      }
  }

  // One that the planner has in hand waits for every trip that they've begun with it.
  claim if calendars.get(planner) is some(calendar) {
    every id, chain in chains {
      every booked in calendar {
        if chain.is_in_hand_of(planner) and booked.has_left_with(id, today) {
          any away in result {
            away.figure_id == id and away.earliest_return >= booked.span.free_on
          }
        }
      }
    }
  }

  // No other figure is listed without a loan, and none waits any longer.
  claim every away in result {
    if away.loan_ids.is_empty() {
      away.holder_id == planner
        and chains.get(away.figure_id) is some(chain)
        and chain.is_in_hand_of(planner)
        and calendars.get(planner) is some(calendar)
        and any booked in calendar {
          booked.has_left_with(away.figure_id, today)
            and away.earliest_return == max(today, booked.span.free_on)
        }
    }
  }

  ends = trip_ends_by_member(calendars, today)
  var figures_away = List<FigureAway>()
  for id, chain in chains {
    holder_id = chain.holder()
    prove if chain.links.last() is some(last) and last.stage == :borrowed {
      holder_id == last.borrower_id
    }

    trip_end = ends.get(holder_id)?.get(id)
    figures_away.push(away_from(planner, id, chain, today, trip_end) else continue)
  }

  figures_away
}

// Returns none unless the planner has lent the figure out, or has it on a trip of their own.
fn away_from(
  planner: MemberId,
  figure_id: FigureId,
  chain: Chain,
  today: Day,
  trip_end: Day?,
) -> FigureAway? {
  claim match chain.links.find_where(link => link.lender_id == planner) {
    some(at) => result is some(away)
      and not away.loan_ids.is_empty()
      and away.earliest_return == deadlines.earliest_return(chain.links[at..], today, trip_end)
    none if chain.is_in_hand_of(planner) and trip_end is some(end) => result is some(away)
      and away.loan_ids.is_empty()
      and away.holder_id == planner
      and away.earliest_return == max(today, end)
    none => result is none
  }

  claim if result is some(away) {
    away.figure_id == figure_id
      and if not away.loan_ids.is_empty() {
        chain.links.last() is some(last)
          and if last.stage == :borrowed and trip_end is some(end) {
            away.earliest_return.number >= end.number + last.travel_days
          }
      }
  }

  top = chain.links.find_where(link => link.lender_id == planner) else chain.links.size
  links = chain.links[top..]
  is_on_own_trip = chain.is_in_hand_of(planner) and trip_end is not none
  if links.is_empty() and not is_on_own_trip { return none }
  FigureAway {
    figure_id,
    holder_id: chain.holder(),
    loan_ids: links.map(link => link.loan_id),
    earliest_return: deadlines.earliest_return(links, today, trip_end),
  }
}

fn trip_ends_by_member(
  calendars: Map<MemberId, List<Booked>>,
  today: Day,
) -> Map<MemberId, Map<FigureId, Day>> {
  claim every member_id, calendar in calendars {
    result.get(member_id) is some(ends) and waits_for(ends, calendar, today)
  }

  claim every member_id, ends in result {
    calendars.get(member_id) is some(calendar) and waits_no_longer(ends, calendar, today)
  }

  Map.of(calendars.keys(), member_id => (member_id, trip_ends(calendars[member_id], today)))
}

// The day that a member is back with each figure, from all the trips that they've begun.
fn trip_ends(calendar: [Booked], today: Day) -> Map<FigureId, Day> {
  claim waits_for(result, calendar, today) and waits_no_longer(result, calendar, today)

  var ends = Map<FigureId, Day>()
  for at, booked in calendar {
    Span { needed_on, free_on } = booked.span
    if needed_on >= today { continue }
    for done, id in booked.figure_ids {
      invariant waits_for(ends, calendar[..at], today)
      invariant every seen in booked.figure_ids[..done] {
        ends.get(seen) is some(end) and end >= free_on
      }

      ends[id] = max(ends.get(id) else free_on, free_on)
    }
  }

  ends
}

spec fn waits_for(ends: Map<FigureId, Day>, calendar: [Booked], today: Day) -> Bool {
  every booked in calendar {
    every id: FigureId {
      if booked.has_left_with(id, today) {
        ends.get(id) is some(end) and end >= booked.span.free_on
      }
    }
  }
}

spec fn waits_no_longer(ends: Map<FigureId, Day>, calendar: [Booked], today: Day) -> Bool {
  every id, end in ends {
    any booked in calendar {
      booked.has_left_with(id, today) and end == booked.span.free_on
    }
  }
}

spec fn Booked.has_left_with(self, id: FigureId, today: Day) -> Bool {
  @figure_ids.has(id) and @span.needed_on < today
}
