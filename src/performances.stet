// Everyone's performance dates, with the figures that each one needs.
import error
import format { Flat }
import json { Json }
import sql { Row }
import server/db { Page, Tx }
import server/http { Created }
import server/row
import server/verbs { Verbs }
import ./access { Caller, FigureId, MemberId, PerformanceId }
import ./conditions { Kinds }
import ./days { Day, TravelDays }
import ./deadlines { Deadline, Span }
import ./dues
import ./inputs { FigureIds, Name, Paging }
import ./ledger
import ./receipts
import ./terms { Terms }

pub fn add_routes(edit router: http.Router<MemberId>) {
  router.read("GET /performances", list_performances)
  router.change("POST /performances", add_performance)
  router.query("GET /performances/:id", show_performance)
  router.change("PUT /performances/:id", replace_performance)
  router.change("DELETE /performances/:id", delete_performance)
}

// For each member's upcoming performances, and the figures in all of them.
const max_upcoming = 500
const max_upcoming_figures = 50_000

pub data Performance is Json, Row {
  id: PerformanceId,
  title: Text,
  date: Day,
  travel_days: TravelDays,  // Each way, between the performer's home and the venue.
  kinds: Kinds,
  span: Span,
  lends_back: Bool,  // True if the figures go back down their chains afterward.
  is_recalling: Bool,
}

// A recall lapses on its performance's `free_on` day, though nothing clears the stored flag then.
fn as_of_today(caller: Caller) -> sql.Rows<Performance> {
  """
    select id, title, date, travel_days, kinds, needed_on, free_on, lends_back,
      is_recalling and free_on > {days.today()} as is_recalling
    from {access.own_performances(caller)}
    """
}

pub fn find(edit tx: Tx, caller: Caller, id: PerformanceId) -> Performance {
  error.found(tx.find<Performance>(as_of_today(caller), id))
}

pub fn figure_ids_of(edit tx: Tx, caller: Caller, id: PerformanceId) -> List<FigureId> {
  tx.all<FigureId>("""
    select figure_id from {access.own_performance_figures(caller)}
    where performance_id = {id} order by figure_id
    """)
}

data Filter is http.Query { from: Day? = none }

fn list_performances(caller: Caller, filter: Filter, paging: Paging) -> Page<Performance> {
  var rows = as_of_today(caller)
  if filter.from is some(first) { rows = rows.where("date >= {first}") }
  db.page<Performance>(rows, "date, id", paging.page())
}

pub table Reason     | text: Literal {
  not_borrowed       | "isn't yours or lent to you for that day"
  forbidden          | "is lent on conditions that rule this out"
  loan_ends_too_soon | "has to start its return journey before then"
  recalled           | "has been recalled before then"
  sent_home          | "has been sent home for good"
}

pub data Problem is Json { figure_id: FigureId, reason: Reason }

pub data PerformanceView is Json {
  performance: Flat<Performance>,
  figure_ids: List<FigureId>,
  problems: List<Problem>,  // There are none when it's saved, but its loans may change afterward.
}

pub fn show_performance(caller: Caller, edit tx: Tx, id: PerformanceId) -> PerformanceView {
  performance = find(edit tx, caller, id)
  figure_ids = figure_ids_of(edit tx, caller, id)
  var problems = List<Problem>()
  if performance.date >= days.today() {
    problems = find_problems(edit tx, caller, performance, figure_ids)
  }

  PerformanceView { performance: Flat(performance), figure_ids, problems }
}

fn find_problems(
  edit tx: Tx,
  caller: Caller,
  performance: Performance,
  figure_ids: [FigureId],
) -> List<Problem> {
  var reasons = Map.of(figure_ids, id => (id, some(Reason.not_borrowed)))
  owned =
    tx.all<FigureId>("select id from {access.own_figures(caller)} where id = any({figure_ids})")
  for id in owned { reasons[id] = none }

  for part in ledger.borrowed_on(edit tx, caller, performance.span.needed_on, figure_ids) {
    owed = dues.of(edit tx, part.loan, part.figure_ids)
    away = owed.away_during(performance.span, part.loan.terms.schedule())
    gone = receipts.sent_for_good(edit tx, part)
    for due in owed.returns {
      for id in due.figure_ids {
        figure = BorrowedFigure {
          deadline: due.deadline,
          is_in_a_break: away.has(id),
          is_sent_for_good: gone.has(id),
        }

        reasons[id] = performance.obstacle(part.loan.terms, figure)
      }
    }
  }

  reasons.filter_map((figure_id, reason) => Problem { figure_id, reason: try reason })
}

// How a borrowed figure stands, for one performance.
data BorrowedFigure {
  deadline: Deadline,  // For going back for good.
  is_in_a_break: Bool,
  is_sent_for_good: Bool,
}

// Says why this can't use a figure that's borrowed under these terms.
fn Performance.obstacle(self, loan: Terms, figure: BorrowedFigure) -> Reason? {
  claim if result is none {
    loan.conditions.permits(@kinds)
      and not figure.deadline.spoils(@span, loan.schedule())
      and not figure.is_sent_for_good
  }

  // Nothing else is refused, and a recall is only blamed if the loan itself would have allowed it.
  // A sending is only blamed if nothing else is.
  spec fits_loan = loan.conditions.permits(@kinds)
    and @span.free_on.number + loan.travel_days <= loan.due_on.number
  spec fits_recalls = @span.free_on <= figure.deadline.leave_by and not figure.is_in_a_break
  claim (result is none) == (fits_loan and fits_recalls and not figure.is_sent_for_good)
  claim (result == :recalled) == (fits_loan and not fits_recalls)
  claim (result == :sent_home) == (fits_loan and fits_recalls and figure.is_sent_for_good)

  // A borrower is told that it's recalled just when the lender's plan shows it as spoiled.
  claim if fits_loan and loan.starts_on <= @span.needed_on < @span.free_on {
    (result == :recalled)
      == (figure.deadline.spoils(@span, loan.schedule()) or figure.is_in_a_break)
  }

  if not loan.conditions.permits(@kinds) { return :forbidden }
  if @span.free_on > loan.leave_by() { return :loan_ends_too_soon }
  if @span.free_on > figure.deadline.leave_by or figure.is_in_a_break { return :recalled }
  if figure.is_sent_for_good { return :sent_home }
  none
}

data NewPerformance {
  title: Name,
  date: Day,
  travel_days: TravelDays = 0,
  kinds: Kinds = [],
  figure_ids: FigureIds,
  // If it's left out, a performance keeps what it has, or starts without.
  lends_back: Bool? = none,
}

NewPerformance is Json { null_is_none = false }

// The span is saved too, and a day that's out of range couldn't be read back.
fn NewPerformance.span(self) -> Span {
  span = Span.around(@date, @travel_days)
  if not span.free_on.is_in_range() {
    fail error.bad_request("The figures have to be back from the venue by the end of 2999.")
  }

  span
}

fn add_performance(caller: Caller, edit tx: Tx, new: NewPerformance) -> Created<PerformanceView> {
  span = new.span()
  id = row.required(tx.execute_one<PerformanceId>("""
    insert into {access.own_performances(caller)}
      (member_id, title, date, travel_days, kinds, needed_on, free_on, lends_back)
    values ({caller.id}, {new.title}, {new.date}, {new.travel_days}, {new.kinds}::text[],
      {span.needed_on}, {span.free_on}, {new.lends_back else false})
    returning id
    """))
  check_upcoming(new.date)
  save_cast(edit tx, caller, id, new.figure_ids)
  check_quotas(edit tx, caller)
  Created(show_or_refuse(edit tx, caller, id))
}

fn replace_performance(
  caller: Caller,
  edit tx: Tx,
  id: PerformanceId,
  new: NewPerformance,
) -> PerformanceView {
  // `is_recalling` is written too, or the new date would revive a recall that has lapsed.
  Performance { is_recalling, lends_back, .. } = find(edit tx, caller, id)
  span = new.span()
  tx.must_change("""
    update {access.own_performances(caller)}
    set title = {new.title}, date = {new.date}, travel_days = {new.travel_days},
      kinds = {new.kinds}::text[], needed_on = {span.needed_on}, free_on = {span.free_on},
      lends_back = {new.lends_back else lends_back}, is_recalling = {is_recalling}
    where id = {id}
    """)
  tx.execute("delete from {access.own_performance_figures(caller)} where performance_id = {id}")
  check_upcoming(new.date)
  save_cast(edit tx, caller, id, new.figure_ids)
  check_quotas(edit tx, caller)
  show_or_refuse(edit tx, caller, id)
}

data CastFigure is Row { performance_id: PerformanceId, figure_id: FigureId }

fn save_cast(edit tx: Tx, caller: Caller, id: PerformanceId, figure_ids: [FigureId]) {
  cast = Set.of(figure_ids).map(figure_id => CastFigure { performance_id: id, figure_id })
  _ = tx.insert_all(access.own_performance_figures(caller), cast)
}

// Shows a performance that has just been written. If it has a problem, this fails and undoes that.
fn show_or_refuse(edit tx: Tx, caller: Caller, id: PerformanceId) -> PerformanceView {
  view = show_performance(caller, edit tx, id)
  if problem_to_report(view.problems) is some(Problem { figure_id, reason }) {
    fail error.conflict("Figure {figure_id.value} {reason.text}.", code: "{reason}")
  }

  view
}

// A refusal names one problem. A borrower can clear `sent_home` just by receiving the figure again,
// so that's only named if it's all that stands in their way.
fn problem_to_report(problems: [Problem]) -> Problem? {
  claim (result is none) == problems.is_empty()
  claim if result is some(reported) {
    problems.has(reported)
      and (reported.reason == :sent_home) == every other in problems { other.reason == :sent_home }
  }

  problems.first_where(problem => problem.reason != :sent_home) else problems.first()
}

pub fn check_upcoming(date: Day) {
  if date < days.today() {
    fail error.conflict("That date has passed.", code: "date_passed")
  }
}

data Upcoming is Row { performances: Int, figures: Int }

fn check_quotas(edit tx: Tx, caller: Caller) {
  upcoming = row.required(tx.one<Upcoming>("""
    select count(distinct performance_id) as performances, count(*) as figures
    from {access.own_performances(caller)}
      join {access.own_performance_figures(caller)} on performance_id = performance.id
    where date >= {days.today()}
    """))
  if upcoming.performances > max_upcoming or upcoming.figures > max_upcoming_figures {
    fail error.conflict(
      "A member may have {max_upcoming} performances ahead, with {max_upcoming_figures} figures.",
      code: "over_quota",
    )
  }
}

fn delete_performance(caller: Caller, edit tx: Tx, id: PerformanceId) {
  tx.must_change("delete from {access.own_performances(caller)} where id = {id}")
}
