// A recall makes a performance's plan binding. It follows the performance if that's changed.
import format { Flat }
import json { Json }
import server/db { Page, Tx }
import server/http
import server/owned
import server/verbs { Verbs }
import ./access { Caller, LoanId, MemberId, PerformanceId }
import ./dues { Dues }
import ./ledger { Loan }
import ./performances

pub fn add_routes(edit router: http.Router<MemberId>) {
  router.change("PUT /performances/:id/recall", recall)
  router.change("DELETE /performances/:id/recall", withdraw)
  router.query("GET /deadlines", list_deadlines)
}

fn recall(caller: Caller, edit tx: Tx, id: PerformanceId) {
  performances.check_upcoming(performances.find(edit tx, caller, id).date)
  tx.must_change("update {access.own_performances(caller)} set is_recalling = true where id = {id}")
}

fn withdraw(caller: Caller, edit tx: Tx, id: PerformanceId) {
  tx.must_change(
    "update {access.own_performances(caller)} set is_recalling = false where id = {id}"
  )
}

data Owed is Json { loan_id: LoanId, lender_id: MemberId, dues: Flat<Dues> }

// What the caller has to give back, and when. Its pages are short, since each loan takes several
// statements.
fn list_deadlines(caller: Caller, edit tx: Tx, paging: owned.Wanted<20>) -> Page<Owed> {
  borrowed = ledger.loans(caller).where("borrower_id = {caller.id} and is_open")
  page = tx.page<Loan>(borrowed, "id", paging.page())
  items = page.items.map(loan => {
    figure_ids = ledger.open_figure_ids(edit tx, caller, loan.id)
    Owed {
      loan_id: loan.id,
      lender_id: loan.lender_id,
      dues: Flat(dues.of(edit tx, loan, figure_ids)),
    }
  })

  Page { items, next: page.next }
}
