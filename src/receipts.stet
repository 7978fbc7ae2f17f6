// Whether a lender's receipt is final, or the figure is only back for a break.
import server/db { Tx }
import ./access { FigureId }
import ./days { Day }
import ./dues { Break, Due, Dues }
import ./ledger { Loan, LoanPart }

// For a receipt, a recall's breaks still count on the day that it lapses and the six after. The
// database's rule on promising a figure again has the same number.
const grace_days = 7

// Those of the figures that would go out again, if the loan's lender received them today.
pub fn resuming(edit tx: Tx, loan: Loan, figure_ids: [FigureId], today: Day) -> Set<FigureId> {
  if not may_have_breaks(edit tx, loan, today) { return Set() }
  owed = dues.with_lapsed_breaks(edit tx, loan, figure_ids, today, grace_days)
  outlasting_a_break(owed, arrives_on: today.plus(loan.terms.travel_days))
}

// False if no lender above has a recall that lends back, or had one in the last week. It's far
// cheaper than finding the breaks.
pub fn may_have_breaks(edit tx: Tx, loan: Loan, today: Day) -> Bool {
  found = tx.one<Int>("""
    select 1
    from {access.all_loans()} join {access.all_performances()} on member_id = any(lender_ids)
    where loan.id = {loan.id} and is_recalling and lends_back
      and free_on > {today.plus(-grace_days)}
    limit 1
    """)
  found is not none
}

// The figures that are on their way home, and whose lender's receipt today would be final.
pub fn sent_for_good(edit tx: Tx, part: LoanPart) -> Set<FigureId> {
  // It asks just what that receipt would.
  claim if succeeds {
    part.homebound_ids.is_empty() and result.is_empty()
      or any resuming(_, loan, ids, _) returned found {
        loan == part.loan
          and ids == part.homebound_ids
          and every id: FigureId { result.has(id) == (ids.has(id) and not found.has(id)) }
      }
  }

  if part.homebound_ids.is_empty() { return Set() }
  again = resuming(edit tx, part.loan, part.homebound_ids, days.today())
  Set.of(part.homebound_ids.filter(id => not again.has(id)))
}

// The figures whose loan goes on after one of their breaks. `arrives_on` is when the borrower would
// have them, if they were sent down today.
fn outlasting_a_break(owed: Dues, arrives_on: Day) -> Set<FigureId> {
  claim every id: FigureId {
    result.has(id) == goes_out_again(owed, arrives_on.number, id)
  }

  soonest = first_resumptions(owed.breaks)
  var again = Set<FigureId>()
  for at, due in owed.returns {
    invariant every id: FigureId {
      again.has(id)
        == any done in owed.returns[..at] { leaves_time(done, owed.breaks, arrives_on.number, id) }
    }

    leave_by = due.deadline.leave_by
    if leave_by < arrives_on { continue }
    again.extend(due.figure_ids.filter(id => soonest.get(id) is some(day) and day <= leave_by))
  }

  again
}

fn first_resumptions(breaks: [Break]) -> Map<FigureId, Day> {
  claim every gap in breaks {
    every id in gap.figure_ids { result.get(id) is some(day) and day <= gap.resumes_on }
  }

  claim every id, day in result {
    any gap in breaks { gap.figure_ids.has(id) and gap.resumes_on == day }
  }

  var soonest = Map<FigureId, Day>()
  for gap in breaks {
    for id in gap.figure_ids {
      soonest[id] = min(soonest.get(id) else gap.resumes_on, gap.resumes_on)
    }
  }

  soonest
}

// True if a figure has a break that's over by the day that it has to leave for good, and could
// still reach the borrower by then.
pub spec fn goes_out_again(owed: Dues, arrival: Int, id: FigureId) -> Bool {
  any due in owed.returns { leaves_time(due, owed.breaks, arrival, id) }
}

spec fn leaves_time(due: Due, breaks: [Break], arrival: Int, id: FigureId) -> Bool {
  due.figure_ids.has(id) and arrival <= due.deadline.leave_by.number and any gap in breaks {
    gap.figure_ids.has(id) and gap.resumes_on <= due.deadline.leave_by
  }
}
