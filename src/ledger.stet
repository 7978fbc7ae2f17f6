// Reads the stored loans, as far as a caller may see them.
import error
import format { Flat }
import json { Json }
import sql { Row }
import server/db { Tx }
import server/row_ids
import ./access { Caller, FigureId, LoanId, MemberId, SetId }
import ./custody { Stage }
import ./terms { Terms }

pub data Loan is Json, Row {
  id: LoanId,
  set_id: SetId,
  parent_id: LoanId?,  // The loan that the lender has the figures under, unless they're the owner.
  lender_id: MemberId,
  borrower_id: MemberId,
  is_open: Bool,
  terms: Terms,
}

pub Loan is row_ids.Searchable { skip terms }  // Their text is in the loan's own row.

// Whether a loan is open isn't stored, so it can't disagree with its figures.
pub fn loans(caller: Caller) -> sql.Rows<Loan> {
  """
    select loan.*, exists (
      select 1 from {access.loan_figures(caller)} where loan_id = loan.id and is_open
    ) as is_open
    from {access.loans(caller)}
    """
}

pub fn find(edit tx: Tx, caller: Caller, id: LoanId) -> Loan {
  error.found(tx.find<Loan>(loans(caller), id))
}

// The loan's figures that haven't been returned or canceled.
pub fn open_figure_ids(edit tx: Tx, caller: Caller, id: LoanId) -> List<FigureId> {
  tx.all<FigureId>("""
    select figure_id from {access.loan_figures(caller)}
    where loan_id = {id} and is_open order by figure_id
    """)
}

pub data LentFigure is Json, Row { id: FigureId, name: Text, stage: Stage }
pub data LoanView is Json { loan: Flat<Loan>, figures: List<LentFigure> }

pub fn view(caller: Caller, edit tx: Tx, id: LoanId) -> LoanView {
  loan = find(edit tx, caller, id)
  figures = tx.all<LentFigure>("""
    select figure.id, name, stage
    from {access.loan_figures(caller)} join {access.figures(caller)} on figure.id = figure_id
    where loan_id = {id} order by figure.id
    """)
  LoanView { loan: Flat(loan), figures }
}
