// Two performances clash if they need the same figure on the same night. It's only a warning.
// It shows no more of anyone else's performances than the plan does.
import json { Json }
import sql { Row }
import server/db { Page, Tx }
import server/http
import server/verbs { Verbs }
import ./access { Caller, FigureId, MemberId, PerformanceId }
import ./days { Day }
import ./deadlines { Span }
import ./filters
import ./inputs { Paging }
import ./performances { Performance }
import ./plans { Covered }

pub fn add_routes(edit router: http.Router<MemberId>) {
  router.query("GET /performances/:id/clashes", list_clashes)
}

data Clash is Json {
  id: PerformanceId,
  member_id: MemberId,
  title: Text,
  date: Day,
  figure_ids: List<FigureId>,
  first_night: Day,
}

fn list_clashes(caller: Caller, edit tx: Tx, id: PerformanceId, paging: Paging) -> Page<Clash> {
  own = performances.find(edit tx, caller, id)
  figure_ids = performances.figure_ids_of(edit tx, caller, id)
  covered = plans.covered_loans(edit tx, caller, own.span, own.lends_back, figure_ids)
  today = days.today()
  page = tx.page<Rival>(rivals(caller, own, figure_ids, covered, today), "date, id", paging.page())
  items = page.items.map(rival => Clash {
    id: rival.id,
    member_id: rival.member_id,
    title: rival.title,
    date: rival.date,
    figure_ids: rival.figure_ids,
    first_night: own.span.first_shared_night(rival.span, today)
      else panic("a rival shares a night"),
  })

  Page { items, next: page.next }
}

// Another performance on some of the same nights, with just the figures that both need.
data Rival is Row {
  id: PerformanceId,
  member_id: MemberId,
  title: Text,
  date: Day,
  span: Span,
  figure_ids: List<FigureId>,
}

// The caller's own, and their borrowers'. One of those only has the figures that the plan would
// take from it, which are those in a covered loan that it has a night of.
fn rivals(
  caller: Caller,
  own: Performance,
  figure_ids: [FigureId],
  covered: [Covered],
  today: Day,
) -> sql.Rows<Rival> {
  loan_ids = covered.map(part => part.loan.id)
  member_ids = Set.of([caller.id] + covered.map(part => part.loan.borrower_id)).keys()

  // With `order by`, Postgres stops once a page is full.
  """
    with lent as materialized (
      select borrower_id, starts_on, due_on, array_agg(figure_id) as figure_ids
      from {access.loans_below(caller)} join {access.loan_figures(caller)} on loan_id = id
      where id in (select unnest({loan_ids}::int8[])) and is_open
      group by borrower_id, starts_on, due_on)
    select other.*, figure_ids
    from (
      select id, member_id, title, date, needed_on, free_on from {access.all_performances()}
      where member_id = any({member_ids}) and id <> {own.id}
        and greatest(needed_on, {own.span.needed_on}, {today}) < least(free_on, {own.span.free_on})
      order by date, id
    ) other, lateral (
      select array_agg(figure_id order by figure_id) as figure_ids
      from {access.all_performance_figures()}
      where performance_id = other.id and {filters.figure_is_among(figure_ids)}
        and (other.member_id = {caller.id} or figure_id in (
          select unnest(lent.figure_ids) from lent
          where borrower_id = other.member_id
            and starts_on < other.free_on and due_on >= other.needed_on))
      having count(*) > 0
    ) shared
    order by date, id
    """
}
