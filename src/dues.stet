// When a loan's figures are really due, once the recalls of every lender above them are counted.
import json { Json }
import sql { Row }
import server/db { Tx }
import ./access { FigureId, LoanId, MemberId }
import ./days { Day }
import ./deadlines { Deadline }
import ./ledger { Loan }

// Some figures that share a deadline. It's the loan's own, unless a recall has brought it forward.
pub data Due is Json { figure_ids: List<FigureId>, deadline: Deadline, recalled_by: MemberId? }

// The first day that a loan's lender has recalled these figures for.
data Need is Row { loan_id: LoanId, needed_on: Day, figure_ids: List<FigureId> }

// Groups these figures of a loan by their earliest deadline, with the most urgent first.
pub fn of(edit tx: Tx, loan: Loan, figure_ids: [FigureId]) -> List<Due> {
  agreed = Deadline { leave_by: loan.terms.leave_by(), back_by: loan.terms.due_on }
  var dues: List<Due> = [Due { figure_ids, deadline: agreed, recalled_by: none }]

  path = ledger.path_to(edit tx, loan)
  chain = path.map(step => step.terms)
  for need in find_needs(edit tx, path.map(step => step.id), figure_ids) {
    top = path.find_where(step => step.id == need.loan_id) else panic("a need is on the path")
    deadline = deadlines.at_end_of(chain[top..], need.needed_on)
    dues.push(Due { figure_ids: need.figure_ids, deadline, recalled_by: path[top].lender_id })
  }

  // The sort is stable, so a recall that only ties with the loan's own deadline doesn't count.
  dues.sort_by(due => due.deadline.back_by)
  var seen = Set<FigureId>()
  for edit due in dues {
    due.figure_ids.retain(id => not seen.has(id))
    seen.extend(due.figure_ids)
  }

  dues.filter(due => not due.figure_ids.is_empty())
}

// A recall lapses when its performance is over, and spares a loan that only starts after that.
fn find_needs(edit tx: Tx, loan_ids: [LoanId], figure_ids: [FigureId]) -> List<Need> {
  tx.all<Need>("""
    select loan_id, needed_on, array_agg(figure_id order by figure_id) as figure_ids
    from (
      select loan.id as loan_id, figure_id, min(needed_on) as needed_on
      from {access.all_loans()}
        join {access.all_performances()} on member_id = lender_id
        join {access.all_performance_figures()} on performance_id = performance.id
      where loan.id = any({loan_ids}) and figure_id = any({figure_ids})
        and is_recalling and free_on > {days.today()} and free_on > starts_on
      group by loan.id, figure_id
    ) need
    group by loan_id, needed_on order by loan_id, needed_on
    """)
}
