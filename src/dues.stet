// When a loan's figures are really due, once the recalls of every lender above them are counted.
import json { Json }
import sql { Row }
import server/db { Tx }
import ./access { FigureId, LoanId, MemberId }
import ./days { Day }
import ./deadlines { Deadline, Fate, Span }
import ./filters
import ./ledger { Loan, Step }
import ./terms { Schedule, Terms }

// Some figures that share a deadline. It's the loan's own, unless a recall has brought it forward.
pub data Due is Json { figure_ids: List<FigureId>, deadline: Deadline, recalled_by: MemberId? }

// Some figures that a recall takes from a loan's borrower for a while.
pub data Break is Json {
  figure_ids: List<FigureId>,
  deadline: Deadline,
  resumes_on: Day,
  recalled_by: MemberId,
}

// Each figure is in one of the `returns`, which say when it goes back for good, and in any number
// of `breaks`. Both have the most urgent first.
pub data Dues is Json { returns: List<Due>, breaks: List<Break> }

// A day that a loan's lender has recalled these figures for, and any day that they're lent back.
data Need is Row { loan_id: LoanId, needed_on: Day, lent_back_on: Day?, figure_ids: List<FigureId> }

pub fn of(edit tx: Tx, loan: Loan, figure_ids: [FigureId]) -> Dues {
  // A recall that has lapsed binds nobody.
  claim if succeeds {
    any with_lapsed_breaks(_, asked, ids, _, grace_days) returned found {
      asked == loan and ids == figure_ids and grace_days == 0 and result == found
    }
  }

  with_lapsed_breaks(edit tx, loan, figure_ids, days.today(), grace_days: 0)
}

// Here a recall still gives its breaks for `grace_days` after it lapses, though it no longer takes
// a figure for good.
pub fn with_lapsed_breaks(
  edit tx: Tx,
  loan: Loan,
  figure_ids: [FigureId],
  today: Day,
  grace_days: Int,
) -> Dues {
  // Recalls are looked for among all of the figures, and each that's found is counted.
  claim if succeeds {
    any ledger.path_to(_, last) returned path {
      last == loan and any find_needs(_, _, searched, day, grace) returned needs {
        searched == figure_ids
          and day == today
          and grace == grace_days
          and result.returns == binding(path, ending(path, needs, today), figure_ids)
          and result.breaks == list_breaks(path, needs)
      }
    }
  }

  path = ledger.path_to(edit tx, loan)
  needs = find_needs(edit tx, path.map(step => step.id), figure_ids, today, grace_days)
  Dues {
    returns: binding(path, ending(path, needs, today), figure_ids),
    breaks: list_breaks(path, needs),
  }
}

// The figures that a break would keep from this performance.
pub fn Dues.away_during(self, performance: Span, loan: Schedule) -> Set<FigureId> {
  claim every id: FigureId {
    result.has(id) == any gap in @breaks {
      gap.figure_ids.has(id) and gap.deadline.spoils(performance, loan, gap.resumes_on)
    }
  }

  var away = Set<FigureId>()
  for gap in @breaks {
    if gap.deadline.spoils(performance, loan, gap.resumes_on) { away.extend(gap.figure_ids) }
  }

  away
}

// The recalls that are in force, and that the path's last loan doesn't get its figures back from.
fn ending(path: [Step], needs: [Need], today: Day) -> List<Need> {
  claim every need in needs {
    result.has(need)
      == (need.fate(path) == :ends and if need.lent_back_on is some(day) { today < day })
  }

  claim every need in result { needs.has(need) }

  needs.filter(need => not need.has_lapsed(today) and need.fate(path) == :ends)
}

// A plain recall is never found once it has lapsed.
fn Need.has_lapsed(self, today: Day) -> Bool { @lent_back_on is some(free_on) and free_on <= today }

fn list_breaks(path: [Step], needs: [Need]) -> List<Break> {
  // Each recall is worked out by itself, so none hides another's break.
  claim every need in needs {
    if need.break_in(path) is some(gap) { result.has(gap) }
  }

  claim every gap in result {
    any need in needs { need.break_in(path) == gap }
  }

  var breaks = needs.filter_map(need => need.break_in(path))
  breaks.sort_by(gap => (gap.deadline.leave_by, gap.resumes_on, gap.recalled_by.value))
  breaks
}

// The position of the loan that was made by whoever needs the figures.
fn Need.top(self, path: [Step]) -> Int {
  path.find_where(step => step.id == @loan_id) else panic("a need is on the path")
}

// What this recall alone does to the path's last loan.
fn Need.fate(self, path: [Step]) -> Fate {
  // It's the fate in that lender's plan.
  claim match @lent_back_on {
    some(day) => path.find_where(step => step.id == @loan_id) is some(at)
      and result == deadlines.lent_back(path[at..].map(step => step.terms.schedule()), day)
    none => result == :ends
  }

  free_on = @lent_back_on else return :ends
  deadlines.lent_back(path[@top(path)..].map(step => step.terms.schedule()), free_on)
}

fn Need.break_in(self, path: [Step]) -> Break? {
  claim (result is none) == (@fate(path) is :untouched | :ends)

  // A break has the figures and the deadline that a plain recall would.
  claim if result is some(gap) {
    plain = @due(path)
    @fate(path) == :resumes(gap.resumes_on)
      and gap.figure_ids == @figure_ids
      and gap.deadline == plain.deadline
      and gap.recalled_by == plain.recalled_by
  }

  resumes_on = try @fate(path).resumes_on()
  Due { figure_ids, deadline, .. } = @due(path)
  Break { figure_ids, deadline, resumes_on, recalled_by: path[@top(path)].lender_id }
}

// The deadlines of the path's last loan, under recalls that end it.
fn binding(path: [Step], needs: [Need], figure_ids: [FigureId]) -> List<Due> {
  require path.size > 0

  // Each figure has a deadline, which lets down neither its lender nor anyone who has recalled it.
  spec own = path[path.size - 1].terms
  claim every id in figure_ids { is_listed(result, id) }
  claim every due in result { due.suits(own) }
  claim every need in needs {
    every id in need.figure_ids { is_due_by(result, id, need.due(path).deadline.back_by) }
  }

  // A figure is only due sooner than was agreed if a recall of it asks for just that day.
  claim every due in result {
    every id in due.figure_ids {
      due.recalled_by is none and due.deadline.back_by == own.due_on
        or any need in needs { due.comes_from(need.due(path), id) }
    }
  }

  agreed = path[path.size - 1].terms
  deadline = Deadline { leave_by: agreed.leave_by(), back_by: agreed.due_on }
  var candidates: List<Due> = [Due { figure_ids, deadline, recalled_by: none }]
  for need in needs { candidates.push(need.due(path)) }
  join_alike(keep_earliest(candidates))
}

// What this recall alone asks of the path's last loan.
fn Need.due(self, path: [Step]) -> Due {
  claim result.figure_ids == @figure_ids and result.suits(path[path.size - 1].terms)

  // It's the deadline in that lender's plan, and leaves time for every journey up to them.
  claim path.find_where(step => step.id == @loan_id) is some(at)
    and result.recalled_by == path[at].lender_id
    and result.deadline
      == deadlines.at_end_of(path[at..].map(step => step.terms.schedule()), @needed_on)
    and result.deadline.leave_by.number + path[at..].sum(step => step.terms.travel_days)
      <= @needed_on.number

  top = @top(path)
  deadline = deadlines.at_end_of(path[top..].map(step => step.terms.schedule()), @needed_on)
  Due { figure_ids: @figure_ids, deadline, recalled_by: path[top].lender_id }
}

// Leaves each figure in the most urgent of the dues that have it.
fn keep_earliest(candidates: [Due]) -> List<Due> {
  claim keeps_all(result, candidates) and adds_nothing(result, candidates)

  // The sort is stable, so a recall that only ties with the loan's own deadline doesn't count.
  by_urgency = candidates.sorted_by(due => due.deadline.back_by.number)
  var dues = List<Due>(), seen = Set<FigureId>()
  for at, due in by_urgency {
    invariant every id: FigureId { seen.has(id) == is_listed(dues, id) }
    invariant keeps_all(dues, by_urgency[..at]) and adds_nothing(dues, by_urgency[..at])

    figure_ids = due.figure_ids.filter(id => not seen.has(id))
    if figure_ids.is_empty() { continue }
    seen.extend(figure_ids)
    dues.push(Due { figure_ids, deadline: due.deadline, recalled_by: due.recalled_by })
  }

  dues
}

// A lender's recalls for one day are listed as one, even if they'd lend back on different days.
fn join_alike(dues: [Due]) -> List<Due> {
  claim has_all_of(result, dues) and has_all_of(dues, result)
  claim every due in result {
    any source in dues { due.deadline == source.deadline }
  }

  var joined = List<Due>()
  for due in dues {
    var next = copy due
    if joined.last() is some(last)
        and last.deadline == due.deadline
        and last.recalled_by == due.recalled_by {
      next.figure_ids = (last.figure_ids + due.figure_ids).sorted_by(id => id.value)
      _ = joined.pop()
    }

    joined.push(next)
  }

  joined
}

spec fn has_all_of(dues: [Due], others: [Due]) -> Bool {
  every other in others {
    every id in other.figure_ids {
      any due in dues { other.comes_from(due, id) }
    }
  }
}

spec fn is_listed(dues: [Due], id: FigureId) -> Bool {
  any due in dues { due.figure_ids.has(id) }
}

spec fn is_due_by(dues: [Due], id: FigureId, day: Day) -> Bool {
  every due in dues {
    not due.figure_ids.has(id) or due.deadline.back_by.number <= day.number
  }
}

spec fn Due.suits(self, loan: Terms) -> Bool {
  @deadline.leave_by.number + loan.travel_days == @deadline.back_by.number
    and @deadline.back_by <= loan.due_on
}

spec fn Due.comes_from(self, source: Due, id: FigureId) -> Bool {
  source.figure_ids.has(id) and @deadline == source.deadline and @recalled_by == source.recalled_by
}

spec fn keeps_all(dues: [Due], candidates: [Due]) -> Bool {
  every source in candidates {
    every id in source.figure_ids {
      is_listed(dues, id) and is_due_by(dues, id, source.deadline.back_by)
    }
  }
}

spec fn adds_nothing(dues: [Due], candidates: [Due]) -> Bool {
  every due in dues {
    due.figure_ids.size > 0 and every id in due.figure_ids {
      any source in candidates { due.comes_from(source, id) }
    }
  }
}

// A recall lapses when its performance is over, and spares a loan that only starts after that. Of a
// lender's plain recalls of a figure, only the first matters, but each that lends it back does.
// Those are still found for `grace_days` after they lapse.
fn find_needs(
  edit tx: Tx,
  loan_ids: [LoanId],
  figure_ids: [FigureId],
  today: Day,
  grace_days: Int,
) -> List<Need> {
  // With `offset 0`, it looks up each performance's figures, and doesn't read them all for each
  // span.
  tx.all<Need>("""
    with recall as not materialized (
      select loan.id as loan_id, performance.id, needed_on, free_on, lends_back
      from {access.all_loans()} join {access.all_performances()} on member_id = lender_id
      where loan.id = any({loan_ids}) and is_recalling and free_on > starts_on
        and free_on > {today.plus(-grace_days)} and (lends_back or free_on > {today}))
    select loan_id, needed_on, null::date as lent_back_on,
      array_agg(figure_id order by figure_id) as figure_ids
    from (
      select loan_id, figure_id, min(needed_on) as needed_on
      from recall join {access.all_performance_figures()} on performance_id = recall.id
      where not lends_back and {filters.figure_is_among(figure_ids)}
      group by loan_id, figure_id
    ) need
    group by loan_id, needed_on
    union all
    select loan_id, needed_on, free_on, figure_ids
    from (
      select loan_id, needed_on, free_on, array_agg(id) as ids
      from recall where lends_back group by loan_id, needed_on, free_on
    ) span, lateral (
      select array_agg(distinct figure_id order by figure_id) as figure_ids
      from unnest(span.ids) recalled (id), lateral (
        select figure_id from {access.all_performance_figures()}
        where performance_id = recalled.id offset 0
      ) named
      where {filters.figure_is_among(figure_ids)}
      having count(*) > 0
    ) part
    order by loan_id, needed_on, lent_back_on
    """)
}
