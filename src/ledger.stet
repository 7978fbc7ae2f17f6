// Reads the stored loans, as far as a caller may see them.
import error
import format { Flat }
import json { Json }
import sql { Row }
import server/db { Tx }
import server/row
import ./access { Caller, FigureId, LoanId, MemberId, SetId }
import ./custody { Chain, Link, Side, Stage }
import ./days { Day }
import ./filters
import ./terms { Schedule, Terms }

pub data Loan is Json, Row {
  id: LoanId,
  set_id: SetId,
  parent_id: LoanId?,  // The loan that the lender has the figures under, unless they're the owner.
  lender_id: MemberId,
  borrower_id: MemberId,
  is_open: Bool,
  terms: Terms,
}

// Lenders further up the chain can see a loan, but only its two sides can act on it.
pub fn Loan.side_of(self, caller: Caller) -> Side {
  if caller.id == @lender_id { return :lender }
  if caller.id == @borrower_id { return :borrower }
  fail error.forbidden("Only the loan's lender or borrower can do that.")
}

// Whether a loan is open isn't stored, so it can't disagree with its figures.
pub fn loans(caller: Caller) -> sql.Rows<Loan> {
  """
    select loan.*, exists (
      select 1 from {access.loan_figures(caller)} where loan_id = loan.id and is_open
    ) as is_open
    from {access.loans(caller)}
    """
}

pub fn find(edit tx: Tx, caller: Caller, id: LoanId) -> Loan {
  error.found(tx.find<Loan>(loans(caller), id))
}

pub data Step is Row { id: LoanId, lender_id: MemberId, terms: Terms }

// Each loan from the owner's down to this one.
pub fn path_to(edit tx: Tx, last: Loan) -> List<Step> {
  tx.all<Step>("""
    with recursive path as (
      select * from {access.all_loans()} where id = {last.id}
      union all
      select loan.* from {access.all_loans()} join path on loan.id = path.parent_id)
    select * from path order by cardinality(lender_ids)
    """)
}

// Counts the figures in every onward loan, open or not, below the owner's loan that this is under.
pub fn count_lent_onward(edit tx: Tx, under: Loan) -> Int {
  owners_loan = path_to(edit tx, under)[0]
  row.required(tx.one<Int>("""
    with recursive onward as (
      select id from {access.all_loans()} where parent_id = {owners_loan.id}
      union all
      select loan.id from {access.all_loans()} join onward on loan.parent_id = onward.id)
    select count(*) from {access.all_loan_figures()} where loan_id = any(array(select id from onward))
    """))
}

// The loan's figures that haven't been returned or canceled.
pub fn open_figure_ids(edit tx: Tx, caller: Caller, id: LoanId) -> List<FigureId> {
  tx.all<FigureId>("""
    select figure_id from {access.loan_figures(caller)}
    where loan_id = {id} and is_open order by figure_id
    """)
}

// There can be thousands of these below one lender, so they leave out the loans' conditions.
pub data LoanBelow is Row {
  id: LoanId,
  parent_id: LoanId?,
  lender_id: MemberId,
  borrower_id: MemberId,
  schedule: Schedule,
  figure_ids: List<FigureId>,
}

// The caller's loans of these figures, and all that come from those. Each comes after its parent.
pub fn lent_below(edit tx: Tx, caller: Caller, figure_ids: [FigureId]) -> List<LoanBelow> {
  // With `limit`, Postgres has to group the figures once, and then look up each loan. In a join, it
  // may expect just one loan, and go through all the figures again for each that it finds.
  tx.all<LoanBelow>("""
    select id, parent_id, lender_id, borrower_id, starts_on, due_on, travel_days, figure_ids
    from (
      select loan_id, array_agg(figure_id order by figure_id) as figure_ids
      from {access.all_loan_figures()} where figure_id = any({figure_ids}) and is_open
      group by loan_id
    ) part, lateral (select * from {access.loans_below(caller)} where id = part.loan_id limit 1) loan
    order by starts_on, id
    """)
}

// A loan, with those of the figures that were asked about that are still open in it.
pub data LoanPart is Row {
  loan: Loan,
  figure_ids: List<FigureId>,
  homebound_ids: List<FigureId>,  // Those of them that the borrower has sent back.
}

// The loans that give the caller some of these figures on this day. No figure is in two of them.
pub fn borrowed_on(
  edit tx: Tx,
  caller: Caller,
  day: Day,
  figure_ids: [FigureId],
) -> List<LoanPart> {
  // With `lateral`, Postgres reads each loan's figures once, whatever it expects.
  tx.all<LoanPart>("""
    select loan.*, true as is_open, figure_ids, homebound_ids
    from {access.loans(caller)}, lateral (
      select array_agg(figure_id order by figure_id) as figure_ids,
        coalesce(array_agg(figure_id) filter (where stage = 'homebound'), array[]::int8[])
          as homebound_ids
      from {access.all_loan_figures()}
      where loan_id = loan.id and is_open and {filters.figure_is_among(figure_ids)}
      having count(*) > 0
    ) part
    where borrower_id = {caller.id} and starts_on <= {day} and due_on >= {day}
    order by starts_on, id
    """)
}

pub data LentFigure is Json, Row { id: FigureId, name: Text, stage: Stage }
pub data LoanView is Json { loan: Flat<Loan>, figures: List<LentFigure> }

pub fn view(caller: Caller, edit tx: Tx, id: LoanId) -> LoanView {
  loan = find(edit tx, caller, id)
  figures = tx.all<LentFigure>("""
    select figure.id, name, stage
    from {access.loan_figures(caller)} join {access.figures(caller)} on figure.id = figure_id
    where loan_id = {id} order by figure.id
    """)
  LoanView { loan: Flat(loan), figures }
}

pub fn view_changed(caller: Caller, edit tx: Tx, id: LoanId) -> LoanView? {
  view(caller, edit tx, id)
}

data FigureLink is Row { figure_id: FigureId, link: Link }

const link_columns: Sql =
  "figure_id, loan_id, loan.parent_id, loan.lender_id, borrower_id, travel_days, stage, since"

pub fn links_in(edit tx: Tx, caller: Caller, id: LoanId) -> Map<FigureId, Link> {
  rows = tx.all<FigureLink>("""
    select {link_columns}
    from {access.loan_figures(caller)} join {access.loans(caller)} on loan.id = loan_id
    where loan_id = {id} order by figure_id
    """)
  Map.of(rows, found => (found.figure_id, found.link))
}

data OwnedFigure is Row { id: FigureId, owner_id: MemberId }

// Returns the whole chain of each of these figures that the caller knows of.
pub fn chains(edit tx: Tx, caller: Caller, figure_ids: [FigureId]) -> Map<FigureId, Chain> {
  figures = tx.all<OwnedFigure>(
    "select id, owner_id from {access.figures(caller)} where id = any({figure_ids}) order by id"
  )
  away = tx.all<FigureLink>("""
    select {link_columns}
    from {access.all_loan_figures()} join {access.all_loans()} on loan.id = loan_id
    where figure_id = any({figure_ids}) and is_away order by cardinality(lender_ids)
    """)

  var links = Map.of(figure_ids, id => (id, List<Link>()))
  for found in away { links[found.figure_id].push(found.link) }

  Map.of(figures, figure => {
    (figure.id, Chain.of(figure.owner_id, links[figure.id]) else panic("a stored chain is broken"))
  })
}
