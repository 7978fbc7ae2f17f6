// Making loans. A loan promises some figures for some days, and a handover moves them.
import error
import json { Json }
import sql { Row }
import server/db { Page, Tx }
import server/http { Created }
import server/row
import server/verbs { Verbs }
import ./access { Caller, FigureId, LoanId, Member, MemberId, SetId }
import ./conditions { Conditions }
import ./custody { Side }
import ./days { Day, TravelDays }
import ./dues
import ./inputs { FigureIds, Paging }
import ./ledger { Loan, LoanView }
import ./repeats { Saved, saved }
import ./sets
import ./terms { Terms }

pub fn add_routes(edit router: http.Router<MemberId>) {
  router.read("GET /loans", list_loans)
  router.query("GET /loans/:id", ledger.view)
  router.change_then("POST /sets/:id/loans", lend_own, show_created)
  router.change_then("POST /loans/:id/onward-loans", lend_onward, show_created)
  router.change_then("PATCH /loans/:id", reschedule, ledger.view_changed)
}

const max_open_loans = 100  // For each lender, of each set.
const max_loans = 100_000   // For each lender, in all.

// Below each of an owner's loans. The receipt that closes it has to get through them all in time.
const max_lent_onward = 50_000

data Filter is http.Query { set_id: SetId? = none, is_open: Bool? = none }

fn list_loans(caller: Caller, filter: Filter, paging: Paging) -> Page<Loan> {
  var rows = ledger.loans(caller)
  if filter.set_id is some(set_id) { rows = rows.where("set_id = {set_id}") }
  if filter.is_open is some(is_open) { rows = rows.where("is_open = {is_open}") }
  db.page<Loan>(rows, "id", paging.page())
}

data NewLoan is Json {
  borrower_id: MemberId,
  figure_ids: FigureIds? = none,
  starts_on: Day,
  due_on: Day,
  travel_days: TravelDays,
  conditions: Conditions? = none,
}

fn NewLoan.terms(self, usual: Conditions) -> Terms {
  Terms {
    starts_on: @starts_on,
    due_on: @due_on,
    travel_days: @travel_days,
    conditions: @conditions else usual,
  }
}

// What a lender has to lend from. `lender_ids` runs from the owner to this lender.
data Source { set_id: SetId, parent: Loan?, lender_ids: List<MemberId>, figure_ids: List<FigureId> }

fn lend_own(caller: Caller, edit tx: Tx, id: SetId, new: NewLoan) -> Saved<LoanId> {
  figure_ids = sets.own_figure_ids(edit tx, caller, id)
  source = Source { set_id: id, parent: none, lender_ids: [caller.id], figure_ids }
  lend(edit tx, caller, source, new, new.terms(Conditions {}))
}

fn lend_onward(caller: Caller, edit tx: Tx, id: LoanId, new: NewLoan) -> Saved<LoanId> {
  parent = ledger.find(edit tx, caller, id)
  if parent.borrower_id != caller.id { fail error.forbidden("Only the borrower can lend onward.") }

  inherited = parent.terms.conditions.passed_on()
    else fail error.conflict("These figures may not be lent onward.", code: "no_onward_loans")
  agreed = new.terms(inherited)
  check_fit(agreed, parent.terms)

  earlier_lenders = row.required(
    tx.one<List<MemberId>>("select lender_ids from {access.loans(caller)} where id = {id}")
  )
  source = Source {
    set_id: parent.set_id,
    parent,
    lender_ids: earlier_lenders + [caller.id],
    figure_ids: ledger.open_figure_ids(edit tx, caller, id),
  }

  lend(edit tx, caller, source, new, agreed)
}

fn check_fit(onward: Terms, earlier: Terms) {
  claim succeeds == terms.fits_inside(onward, earlier)

  misfit = onward.misfit(earlier) else return
  fail match misfit {
    :starts_too_early => error.conflict(
      "An onward loan can't start before the loan that it comes from.",
      code: "starts_too_early",
    )
    :ends_too_late(excess) => error.conflict(
      "An onward loan would end {excess} day(s) too late for the return journey.",
      code: "ends_too_late",
    )
    :loosens(condition) => error.conflict(
      "An onward loan can't loosen the condition {condition}.",
      code: "loosens_condition",
    )
  }
}

data Promise is Row { loan_id: LoanId, figure_id: FigureId, lender_id: MemberId, since: Day }

fn lend(edit tx: Tx, caller: Caller, source: Source, new: NewLoan, agreed: Terms) -> Saved<LoanId> {
  borrower = tx.find<Member>(access.members(), new.borrower_id)
  if source.lender_ids.has(error.check_field("borrower_id", borrower, "isn't an account").id) {
    fail error.conflict("That borrower is already in the chain.", code: "already_in_chain")
  }

  figure_ids = inputs.choose(new.figure_ids, source.figure_ids)
  check_length(agreed)
  check_unpromised(edit tx, caller, figure_ids, agreed, replacing: none)
  check_quotas(edit tx, caller, source.set_id)
  if source.parent is some(parent) { check_room_below(edit tx, parent, figure_ids.size) }

  asked = agreed.conditions
  loan_id = row.required(tx.execute_one<LoanId>("""
    insert into {access.loans_made(caller)} (
      set_id, parent_id, lender_ids,
      lender_id, borrower_id, starts_on, due_on, travel_days,
      onward_links, may_perform,
      forbids, instructions)
    values (
      {source.set_id}, {source.parent?.id}, {source.lender_ids}::int8[],
      {caller.id}, {new.borrower_id}, {agreed.starts_on}, {agreed.due_on}, {agreed.travel_days},
      {asked.onward_links}, {asked.may_perform},
      {asked.forbids}::text[], {asked.instructions}::text[])
    returning id
    """))

  since = days.today()
  promises =
    figure_ids.map(figure_id => Promise { loan_id, figure_id, lender_id: caller.id, since })
  _ = tx.insert_all(access.writable_loan_figures(caller), promises)

  check_recalls(edit tx, ledger.find(edit tx, caller, loan_id), figure_ids)
  saved(loan_id)
}

fn show_created(caller: Caller, edit tx: Tx, id: LoanId) -> Created<LoanView>? {
  Created(ledger.view(caller, edit tx, id))
}

data NewDates is Json {
  starts_on: Day? = none,
  due_on: Day? = none,
  travel_days: TravelDays? = none,
}

fn reschedule(caller: Caller, edit tx: Tx, id: LoanId, new: NewDates) -> Saved<LoanId> {
  loan = ledger.find(edit tx, caller, id)
  before = loan.terms
  after = Terms {
    starts_on: new.starts_on else before.starts_on,
    due_on: new.due_on else before.due_on,
    travel_days: new.travel_days else before.travel_days,
    conditions: before.conditions,
  }

  check_may_change(loan.side_of(caller), before, after)
  if not loan.is_open { fail error.conflict("The loan is closed.", code: "closed") }

  check_length(after)
  if ledger.path_to(edit tx, loan) is [.., parent, _] { check_fit(after, parent.terms) }
  onward = tx.all<Loan>("select * from {ledger.loans(caller)} where parent_id = {id} and is_open")
  for child in onward { check_fit(child.terms, after) }

  tx.must_change("""
    update {access.loans(caller)}
    set starts_on = {after.starts_on}, due_on = {after.due_on}, travel_days = {after.travel_days}
    where id = {id}
    """)

  // Only the lender can have added days.
  if after.has_days_outside(before) {
    figure_ids = ledger.open_figure_ids(edit tx, caller, id)
    check_unpromised(edit tx, caller, figure_ids, after, replacing: id)
    check_recalls(edit tx, Loan { ..copy loan, terms: after }, figure_ids)
  }

  saved(id)
}

// A borrower can't give themselves more time, and a lender only ends a loan early by a recall.
fn check_may_change(side: Side, before: Terms, after: Terms) {
  claim succeeds == match side {
    :lender => after.starts_on <= before.starts_on and after.due_on >= before.due_on
    :borrower => after.starts_on == before.starts_on
      and after.due_on == before.due_on
      and after.travel_days >= before.travel_days
  }

  // So nothing that a borrower does lets them keep the figures a day longer.
  claim if succeeds and side == :borrower {
    after.due_on.number - after.travel_days <= before.due_on.number - before.travel_days
  }

  if side == :borrower
      and (after.has_days_outside(before) or after.travel_days < before.travel_days) {
    fail error.forbidden("A borrower can only add to the travel days.")
  }

  if before.has_days_outside(after) {
    fail error.conflict("To end a loan early, recall its figures.", code: "cannot_shorten")
  }
}

// Fails if a loan that has just been saved promises more time than a recall leaves. It may have
// breaks.
fn check_recalls(edit tx: Tx, loan: Loan, figure_ids: [FigureId]) {
  claim succeeds == any dues.of(_, checked_loan, checked_ids) returned found {
    checked_loan == loan
      and checked_ids == figure_ids
      and every due in found.returns { due.deadline.back_by >= loan.terms.due_on }
  }

  for due in dues.of(edit tx, loan, figure_ids).returns {
    excess = loan.terms.due_on.number - due.deadline.back_by.number
    if excess > 0 {
      fail error.conflict(
        "Figure {due.figure_ids[0].value} is recalled, and is due {excess} day(s) sooner.",
        code: "recalled",
      )
    }
  }
}

fn check_length(agreed: Terms) {
  if not agreed.has_time_to_return() {
    fail error.conflict("The loan is shorter than its return journey.", code: "too_short")
  }
}

data DoublePromise is Row { loan_id: LoanId, figure_id: FigureId }

// A lender may promise a figure to several borrowers, but not for the same day.
fn check_unpromised(
  edit tx: Tx,
  lender: Caller,
  figure_ids: [FigureId],
  agreed: Terms,
  replacing: LoanId?,
) {
  found = tx.one<DoublePromise>("""
    select loan_id, figure_id
    from {access.loans_made(lender)} join {access.loan_figures(lender)} on loan_id = loan.id
    where figure_id = any({figure_ids}) and is_open and loan_id is distinct from {replacing}
      and starts_on <= {agreed.due_on} and due_on >= {agreed.starts_on}
    order by loan_id, figure_id limit 1
    """)
    else return
  fail error.conflict(
    "Figure {found.figure_id.value} is in loan {found.loan_id.value} on some of those days.",
    code: "already_promised",
  )
}

data Counts is Row { made: Int, open_of_set: Int }

fn check_quotas(edit tx: Tx, lender: Caller, set_id: SetId) {
  counts = row.required(tx.one<Counts>("""
    select count(*) as made, count(*) filter (where set_id = {set_id} and is_open) as open_of_set
    from {ledger.loans(lender)} where lender_id = {lender.id}
    """))
  if counts.made >= max_loans or counts.open_of_set >= max_open_loans {
    fail error.conflict(
      "A lender may make {max_loans} loans, and have {max_open_loans} of one set open.",
      code: "over_quota",
    )
  }
}

fn check_room_below(edit tx: Tx, parent: Loan, added: Size) {
  if ledger.count_lent_onward(edit tx, parent) > max_lent_onward - added {
    fail error.conflict(
      "Figures may be lent onward {max_lent_onward} times under one of their owner's loans.",
      code: "over_quota",
    )
  }
}
