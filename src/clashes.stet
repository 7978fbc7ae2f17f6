// Two performances clash if they need the same figure on the same night. It's only a warning.
import json { Json }
import sql { Row }
import server/db { Page, Tx }
import server/http
import server/verbs { Verbs }
import ./access { Caller, FigureId, MemberId, PerformanceId }
import ./days { Day }
import ./deadlines { Span }
import ./inputs { Paging }
import ./performances { Performance }

pub fn add_routes(edit router: http.Router<MemberId>) {
  router.query("GET /performances/:id/clashes", list_clashes)
}

data Clash is Json {
  id: PerformanceId,
  member_id: MemberId,
  title: Text,
  date: Day,
  figure_ids: List<FigureId>,
  first_night: Day,
}

fn list_clashes(caller: Caller, edit tx: Tx, id: PerformanceId, paging: Paging) -> Page<Clash> {
  own = performances.find(edit tx, caller, id)
  figure_ids = performances.figure_ids_of(edit tx, caller, id)
  today = days.today()
  page = tx.page<Rival>(rivals(caller, own, figure_ids, today), "date, id", paging.page())
  items = page.items.map(rival => Clash {
    id: rival.id,
    member_id: rival.member_id,
    title: rival.title,
    date: rival.date,
    figure_ids: rival.figure_ids,
    first_night: own.span.first_shared_night(rival.span, today)
      else panic("a rival shares a night"),
  })

  Page { items, next: page.next }
}

// Another performance on some of the same nights, with just the figures that both need.
data Rival is Row {
  id: PerformanceId,
  member_id: MemberId,
  title: Text,
  date: Day,
  span: Span,
  figure_ids: List<FigureId>,
}

fn rivals(caller: Caller, own: Performance, figure_ids: [FigureId], today: Day) -> sql.Rows<Rival> {
  """
    select other.*, figure_ids
    from (
      select id, member_id, title, date, needed_on, free_on from {access.own_performances(caller)}
      where id <> {own.id}
        and greatest(needed_on, {own.span.needed_on}, {today}) < least(free_on, {own.span.free_on})
    ) other, lateral (
      select array_agg(figure_id order by figure_id) as figure_ids
      from {access.own_performance_figures(caller)}
      where performance_id = other.id and figure_id = any({figure_ids})
      having count(*) > 0
    ) shared
    """
}
