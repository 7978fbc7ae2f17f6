// Recording that figures have changed hands, or that they won't after all.
import error
import json { Json }
import sql { Row }
import server/db { Page, Tx }
import server/http { Created }
import server/row
import server/verbs { Verbs }
import ./access { Caller, FigureId, HandoverId, LoanId, MemberId }
import ./custody { Action, Handover, Link, Side }
import ./days { Day }
import ./deadlines
import ./dues
import ./inputs { FigureIds, Paging }
import ./ledger { Loan }
import ./moves { Move, Tracked }
import ./receipts
import ./repeats { Saved, saved }

pub fn add_routes(edit router: http.Router<MemberId>) {
  router.query("GET /loans/:id/handovers", list_handovers)
  router.change("POST /loans/:id/handovers", record_handover)
  router.change_then("POST /loans/:id/cancel", cancel, ledger.view_changed)
}

const max_sendings = 2000  // For each side of a loan.
const max_receipts = 5000  // For its borrower. The lender's have no quota, so a loan can close.

data Entry is Json, Row {
  id: HandoverId,
  recorded_by: Side,
  action: Action,
  figure_ids: List<FigureId>,
  note: Text,
  recorded_at: Moment,
}

fn list_handovers(caller: Caller, edit tx: Tx, id: LoanId, paging: Paging) -> Page<Entry> {
  loan = ledger.find(edit tx, caller, id)
  tx.page<Entry>(access.handovers(caller).where("loan_id = {loan.id}"), "id", paging.page())
}

type Note = Text where it.size <= 2000

// The figures have to be listed, so that nobody signs for one that isn't in the chest by default.
data NewEntry is Json { action: Action, figure_ids: FigureIds, note: Note = "" }

fn record_handover(caller: Caller, edit tx: Tx, id: LoanId, new: NewEntry) -> Created<Entry> {
  loan = ledger.find(edit tx, caller, id)
  handover = Handover { side: loan.side_of(caller), action: new.action, day: days.today() }
  links = ledger.links_in(edit tx, caller, id)
  figure_ids = inputs.choose(new.figure_ids, links.keys())

  // This comes first, or the refusal would tell a future borrower whether the figures are away.
  if handover.day < loan.terms.starts_on {
    fail error.conflict("The loan hasn't started.", code: "not_started")
  }

  chains = ledger.chains(edit tx, caller, figure_ids)
  var figures = figure_ids.map(figure_id => {
    Tracked { figure_id, chain: chains[figure_id], link: links[figure_id] }
  })

  move = moves.hand_over(edit figures, id, handover) catch refused { fail explain(refused) }
  check_in_time(edit tx, loan, handover, figure_ids)
  check_quota(edit tx, caller, id, handover)

  if move.stage == :returned {
    take_back(edit tx, caller, loan, move)
  } else {
    save_move(edit tx, caller, move)
  }

  Created(row.required(tx.execute_one<Entry>("""
    insert into {access.handovers(caller)} (loan_id, recorded_by, action, figure_ids, note)
    values ({id}, {handover.side}, {new.action}, {figure_ids}::int8[], {new.note})
    returning *
    """)))
}

// A figure that's only back for a break stays in its loan, and in the onward ones.
fn take_back(edit tx: Tx, caller: Caller, loan: Loan, receipt: Move) {
  resuming = receipts.resuming(edit tx, loan, receipt.figure_ids, receipt.since)
  (promised, returned) = receipt.split(resuming)
  if not promised.figure_ids.is_empty() { save_move(edit tx, caller, promised) }
  if not returned.figure_ids.is_empty() {
    save_move(edit tx, caller, returned)
    cancel_promises(edit tx, caller, loan.id, returned.figure_ids)
  }
}

// True if the move promises just those of its figures that resume. Either the loan was found to
// have no breaks, or those of all the figures were looked up.
pub spec fn follows_breaks(loan: Loan, move: Move) -> Bool {
  has_none = any receipts.may_have_breaks(_, asked, day) returned answer {
    asked == loan and day == move.since and not answer
  }

  arrival = move.since.number + loan.terms.travel_days
  has_none and move.stage == :returned
    or any dues.with_lapsed_breaks(_, asked, ids, day, grace_days) returned found {
      asked == loan and day == move.since and grace_days == 7 and every id in move.figure_ids {
        ids.has(id) and (move.stage == :promised) == receipts.goes_out_again(found, arrival, id)
      }
    }
}

fn save_move(edit tx: Tx, caller: Caller, move: Move) {
  tx.execute("""
    update {access.writable_loan_figures(caller)} set stage = {move.stage}, since = {move.since}
    where loan_id = {move.loan_id} and figure_id = any({move.figure_ids})
    """)
}

fn explain(refused: moves.Refused) -> error.Error {
  figure = refused.figure_id.value
  match refused.reason {
    :wrong_stage(stage) => error.conflict("Figure {figure} is {stage}.", code: "wrong_stage")
    :not_with_lender =>
      error.conflict("The lender doesn't have figure {figure} in hand.", code: "not_with_lender")
    :lent_onward =>
      error.conflict("Figure {figure} isn't back from an onward loan.", code: "lent_onward")
  }
}

// A receipt is never too late, since it says where the figures really are.
fn check_in_time(edit tx: Tx, loan: Loan, handover: Handover, figure_ids: [FigureId]) {
  // A sending is refused just when a plan would then say that a figure can't be back in time.
  claim succeeds
    == (handover.action == :received
      or handover.side == :borrower
      or can_all_be_back(loan, figure_ids, handover.day))

  if handover.stage() != :outbound { return }
  there_and_back = handover.day.plus(2 * loan.terms.travel_days)
  owed = dues.of(edit tx, loan, figure_ids)
  if owed.returns.any(due => due.deadline.back_by < there_and_back)
      or owed.breaks.any(gap => gap.deadline.back_by < there_and_back) {
    fail error.conflict("The figures could no longer be back in time.", code: "too_late_to_send")
  }
}

// True if the deadlines of all these figures were looked up, and each allows for sending it today.
pub spec fn can_all_be_back(loan: Loan, figure_ids: [FigureId], today: Day) -> Bool {
  any dues.of(_, checked_loan, checked_ids) returned found {
    checked_loan == loan
      and checked_ids == figure_ids
      and every due in found.returns { soonest_back(loan, today) <= due.deadline.back_by }
      and every gap in found.breaks { soonest_back(loan, today) <= gap.deadline.back_by }
  }
}

// The `earliest_return` in the lender's plan, for a figure that they've sent out today.
spec fn soonest_back(loan: Loan, today: Day) -> Day {
  sent = Link {
    loan_id: loan.id,
    parent_id: loan.parent_id,
    lender_id: loan.lender_id,
    borrower_id: loan.borrower_id,
    travel_days: loan.terms.travel_days,
    stage: :outbound,
    since: today,
  }

  deadlines.earliest_return([sent], today, trip_end: none)
}

fn check_quota(edit tx: Tx, caller: Caller, id: LoanId, handover: Handover) {
  // A lender can always record that a figure is back.
  claim if handover.stage() == :returned { succeeds }

  Handover { side, action, .. } = handover
  if side == :lender and action == :received { return }
  recorded = row.required(tx.one<Int>("""
    select count(*) from {access.handovers(caller)}
    where loan_id = {id} and recorded_by = {side} and action = {action}
    """))
  if action == :sent and recorded >= max_sendings {
    fail error.conflict("Each side may record {max_sendings} sendings.", code: "over_quota")
  }

  if action == :received and recorded >= max_receipts {
    fail error.conflict("A borrower may record {max_receipts} receipts.", code: "over_quota")
  }
}

data Cancellation is Json { figure_ids: FigureIds? = none }

// Either side may call off the figures that haven't left the lender.
fn cancel(caller: Caller, edit tx: Tx, id: LoanId, wanted: Cancellation) -> Saved<LoanId> {
  _ = ledger.find(edit tx, caller, id).side_of(caller)
  links = ledger.links_in(edit tx, caller, id)
  promised = links.keys().filter(figure_id => links[figure_id].stage == :promised)
  cancel_promises(edit tx, caller, id, inputs.choose(wanted.figure_ids, promised))
  saved(id)
}

// Cancels these figures wherever they're only promised, in this loan and in all that come from it.
fn cancel_promises(edit tx: Tx, caller: Caller, id: LoanId, figure_ids: [FigureId]) {
  family = tx.all<LoanId>("""
    with recursive family as (
      select id from {access.loans(caller)} where id = {id}
      union all
      select loan.id from {access.loans(caller)} join family on parent_id = family.id)
    select id from family
    """)
  tx.execute("""
    update {access.writable_loan_figures(caller)} set stage = 'canceled', since = {days.today()}
    where loan_id = any({family}) and figure_id = any({figure_ids}) and stage = 'promised'
    """)
}
