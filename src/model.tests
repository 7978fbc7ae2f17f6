// A slow, plain model of the service, which calls none of its code. Member 0 owns every figure.
// Members, figures and loans go by their positions, and days count from March 1.

import ./conditions { Conditions, Kind }

pub data ModelLoan {
  parent: Int?,
  lender: Int,
  borrower: Int,
  starts: Int,
  due: Int,
  travel_days: Int,
  conditions: Conditions,
  owed: List<Int>,
}

pub data ModelShow {
  member: Int,
  figures: List<Int>,
  date: Int,
  travel_days: Int,
  kinds: List<Kind>,
  lends_back: Bool,
  is_recalling: Bool,
  has_lapsed: Bool = false,  // Its recall ran its course, and nothing was changed afterward.
}

// The loan that a figure's holder has it under, and the one that it's traveling along.
pub data Whereabouts { under: Int? = none, traveling: Int? = none, sent_on: Int? = none }

pub data Model {
  figures: List<Whereabouts>,
  loans: List<ModelLoan> = [],
  shows: List<ModelShow> = [],
  today: Int = 1,
}

fn ModelShow.nights(self) -> List<Int> {
  List.filled_by(2 * @travel_days + 1, i => @date - @travel_days + i)
}

fn Model.is_over(self, show: ModelShow) -> Bool { show.nights().all(night => night < @today) }

pub fn Model.let_days_pass(edit self, passed: Int) {
  @today += passed
  for at in 0..@shows.size {
    if @is_over(@shows[at]) and @shows[at].is_recalling {
      @shows[at].is_recalling = false
      @shows[at].has_lapsed = true
    }
  }
}

// This loan, and each one from there to the owner.
fn Model.way_home(self, from: Int?) -> List<Int> {
  at = from else return []
  [at] + @way_home(@loans[at].parent)
}

pub fn Model.holder(self, figure: Int) -> Int {
  @figures[figure].under.map(at => @loans[at].borrower) else 0
}

// The loans that a figure has to come back through, starting with the furthest.
pub fn Model.away_under(self, figure: Int) -> List<Int> {
  @way_home(@figures[figure].traveling else @figures[figure].under)
}

// For a loan that the figure is away under.
pub fn Model.stage(self, at: Int, figure: Int) -> Text {
  place = @figures[figure]
  if place.traveling != at { return "borrowed" }
  if place.under == at { "homebound" } else { "outbound" }
}

// True if a figure's holder has it in hand, and has already left on a trip that takes this night.
fn Model.is_on_a_trip(self, figure: Int, night: Int) -> Bool {
  theirs = @shows.filter(show => show.member == @holder(figure) and show.figures.has(figure))
  @figures[figure].traveling is none
    and theirs.any(show => show.nights().has(@today - 1) and show.nights().has(night))
}

// Carries a figure back to a performer without a pause. It's none unless they've lent it out, or
// need it at home while they're on the road with it.
pub fn Model.soonest_back(self, need: ModelShow, figure: Int) -> Int? {
  member = need.member
  var day = @today
  while @is_on_a_trip(figure, day) { day += 1 }
  if @holder(figure) == member and day > @today and need.travel_days == 0 { return day }
  for at in @away_under(figure) {
    loan = @loans[at]
    if @figures[figure].traveling == at and @figures[figure].sent_on is some(sent_on) {
      while day - sent_on < loan.travel_days { day += 1 }
    }

    if @stage(at, figure) != "homebound" { day += loan.travel_days }
    if loan.lender == member { return day }
  }

  none
}

// The figures that a performance needs to get back from a loan.
pub fn Model.needed_from(self, at: Int, show: ModelShow) -> List<Int> {
  show.figures.filter(figure => @loans[at].owed.has(figure) and @is_in_the_way(at, show))
}

fn Model.is_in_the_way(self, at: Int, show: ModelShow) -> Bool {
  not @is_untouched(at, show) and @way_home(at).any(above => {
    @loans[above].lender == show.member
      and show.nights().any(night => night >= @loans[above].starts)
  })
}

// Carries a performance's figures back down to a loan's lender, if it lends back from above them.
fn Model.back_with_lender(self, at: Int, show: ModelShow) -> Int? {
  if not show.lends_back { return none }
  if @loans[at].lender == show.member { return show.nights().max().map(night => night + 1) }
  above = try @loans[at].parent
  @back_with_lender(above, show).map(day => day + @loans[above].travel_days)
}

fn Model.is_untouched(self, at: Int, show: ModelShow) -> Bool {
  @way_home(at).any(above => {
    @back_with_lender(above, show) is some(day) and @loans[above].starts >= day
  })
}

// It's none unless the performance gives this loan a break.
pub fn Model.resumes_on(self, at: Int, show: ModelShow) -> Int? {
  if not @is_in_the_way(at, show) { return none }
  arrival = (try @back_with_lender(at, show)) + @loans[at].travel_days
  if @is_in_time(at, arrival, []) { arrival } else { none }
}

// Carries a figure home from a loan's borrower, and says whether anyone would be let down.
fn Model.is_in_time(self, from: Int, leaving: Int, shows: [ModelShow]) -> Bool {
  var day = leaving
  for at in @way_home(from) {
    day += @loans[at].travel_days
    waiting = shows.filter(show => show.member == @loans[at].lender and @is_in_the_way(at, show))
    if day > @loans[at].due or waiting.any(show => day > show.nights()[0]) { return false }
  }

  true
}

pub fn Model.last_day_to_leave(self, at: Int, shows: [ModelShow]) -> Int {
  var day = @loans[at].due
  while not @is_in_time(at, day, shows) { day -= 1 }
  day
}

fn Model.recalls(self, figure: Int) -> List<ModelShow> {
  @shows.filter(show => show.is_recalling and show.figures.has(figure))
}

fn Model.final_recalls(self, at: Int, figure: Int) -> List<ModelShow> {
  @recalls(figure).filter(show => @is_in_the_way(at, show) and @resumes_on(at, show) is none)
}

pub data ModelBreak { leave_by: Int, resumes_on: Int, member: Int }

pub fn Model.breaks(self, at: Int, figure: Int) -> List<ModelBreak> {
  @recalls(figure).filter_map(show => {
    resumes_on = try @resumes_on(at, show)
    ModelBreak { leave_by: @last_day_to_leave(at, [show]), resumes_on, member: show.member }
  })
}

pub fn Model.binding_day_to_leave(self, at: Int, figure: Int) -> Int {
  @last_day_to_leave(at, @final_recalls(at, figure))
}

// True if the figure would stay in the loan, if its lender received it today.
fn Model.goes_out_again(self, at: Int, figure: Int) -> Bool {
  leave_by = @binding_day_to_leave(at, figure)
  has_time = @today + @loans[at].travel_days <= leave_by
  @shows.any(show => {
    is_recent = show.has_lapsed and show.nights().any(night => night >= @today - 7)
    (show.is_recalling or is_recent and has_time)
      and show.figures.has(figure)
      and @resumes_on(at, show) is some(day)
      and day <= leave_by
  })
}

// Whose recall has brought a deadline forward. In a tie, it's whoever is nearest to the owner.
pub fn Model.recaller(self, at: Int, figure: Int) -> Int? {
  binding = @binding_day_to_leave(at, figure)
  if binding == @last_day_to_leave(at, []) { return none }
  for above in @way_home(at).reversed() {
    theirs = @final_recalls(at, figure).filter(show => show.member == @loans[above].lender)
    if @last_day_to_leave(at, theirs) == binding { return @loans[above].lender }
  }

  panic("only a recall brings a deadline forward")
}

pub fn Model.problem(self, show: ModelShow, figure: Int) -> Text? {
  if show.member == 0 { return none }
  nights = show.nights()
  for at, loan in @loans {
    if loan.borrower != show.member or not loan.owed.has(figure) { continue }
    if not (loan.starts <= nights[0] <= loan.due) { continue }
    for above in @way_home(at) {
      asked = @loans[above].conditions
      if not asked.may_perform or show.kinds.any(kind => asked.forbids.has(kind)) {
        return "forbidden"
      }
    }

    if nights.any(night => night >= @last_day_to_leave(at, [])) { return "loan_ends_too_soon" }
    if nights.any(night => night >= @binding_day_to_leave(at, figure)) { return "recalled" }
    for gap in @breaks(at, figure) {
      if nights.any(night => gap.leave_by <= night < gap.resumes_on) { return "recalled" }
    }

    if @stage(at, figure) == "homebound" and not @goes_out_again(at, figure) { return "sent_home" }
    return none
  }

  "not_borrowed"
}

// The figures that a borrower's performance would lose, if a loan gave them up for `need`.
pub fn Model.lost_by(self, show: ModelShow, at: Int, need: ModelShow) -> List<Int> {
  loan = @loans[at]
  if @is_over(show) or loan.borrower != show.member { return [] }
  gone_from = max(loan.starts, @last_day_to_leave(at, [need]))
  gone_until = @resumes_on(at, need) else (loan.due + 1)
  if not show.nights().any(night => gone_from <= night < gone_until) { return [] }
  @needed_from(at, need).filter(figure => show.figures.has(figure))
}

pub data ModelClash { other: Int, figures: List<Int>, first_night: Int }

// Of someone else's performance, a member only sees the figures that their plan would take from it.
pub fn Model.clashes(self, at: Int) -> List<ModelClash> {
  own = @shows[at]
  var clashes = List<ModelClash>()
  for other, show in @shows {
    nights = show.nights().filter(night => night >= @today and own.nights().has(night))
    lost = List.filled_by(@loans.size, loan => @lost_by(show, loan, own))
    figures = show.figures
      .filter(figure => own.figures.has(figure))
      .filter(figure => show.member == own.member or lost.any(some_lost => some_lost.has(figure)))
    if other == at or nights.is_empty() or figures.is_empty() { continue }
    clashes.push(ModelClash { other, figures, first_night: nights[0] })
  }

  clashes.sorted_by(clash => (@shows[clash.other].date, clash.other))
}

// True if a loan's days fit those of the loans above it, and its lender's other promises.
fn Model.has_fair_days(self, at: Int) -> Bool {
  loan = @loans[at]
  for other, rival in @loans {
    if other == at or rival.lender != loan.lender { continue }
    shares_a_day = max(rival.starts, loan.starts) <= min(rival.due, loan.due)
    if shares_a_day and rival.owed.any(figure => loan.owed.has(figure)) { return false }
  }

  leaving = loan.due - loan.travel_days
  leaving >= loan.starts
    and @is_in_time(at, leaving, [])
    and @way_home(at).all(above => @loans[above].starts <= loan.starts)
}

fn Model.is_recalled(self, at: Int) -> Bool {
  @loans[at].owed.any(figure => @recaller(at, figure) is not none)
}

// Each of the rest returns whether the service should accept it.

pub fn Model.lend(edit self, new: ModelLoan) -> Bool {
  if new.borrower == 0 { return false }
  for between, at in @way_home(new.parent) {
    (above, asked, offered) = (@loans[at], @loans[at].conditions, new.conditions)
    if above.borrower == new.borrower
        or new.owed.any(figure => not above.owed.has(figure))
        or between + 1 + offered.onward_links > asked.onward_links
        or offered.may_perform and not asked.may_perform
        or asked.forbids.any(kind => not offered.forbids.has(kind))
        or asked.instructions.any(line => not offered.instructions.has(line)) {
      return false
    }
  }

  added = @loans.size
  @loans.push(new)
  is_fair = @has_fair_days(added) and not @is_recalled(added)
  if not is_fair { _ = @loans.pop() }
  is_fair
}

pub fn Model.reschedule(edit self, at: Int, member: Int, after: ModelLoan) -> Bool {
  before = copy @loans[at]
  if before.owed.is_empty() or after.starts > before.starts or after.due < before.due {
    return false
  }

  is_longer = after.due - after.starts > before.due - before.starts
  if member != before.lender and (is_longer or after.travel_days < before.travel_days) {
    return false
  }

  @loans[at] = after
  var is_fair = not (is_longer and @is_recalled(at))
  for other, loan in @loans {
    if loan.owed.size > 0 and not @has_fair_days(other) { is_fair = false }
  }

  if not is_fair { @loans[at] = before }
  is_fair
}

pub fn Model.can_perform(self, show: ModelShow) -> Bool {
  show.date >= @today and show.figures.all(figure => @problem(show, figure) is none)
}

pub fn Model.send(edit self, at: Int, member: Int, figure: Int) -> Bool {
  loan = @loans[at]
  is_outward = member == loan.lender
  if not loan.owed.has(figure) or loan.starts > @today { return false }
  arrives_on = @today + loan.travel_days
  if is_outward and @binding_day_to_leave(at, figure) < arrives_on { return false }
  if is_outward and @breaks(at, figure).any(gap => gap.leave_by < arrives_on) { return false }
  in_hand = Whereabouts { under: if is_outward { loan.parent } else { at } }
  if @figures[figure] != in_hand { return false }
  @figures[figure] = Whereabouts { ..in_hand, traveling: at, sent_on: @today }
  true
}

pub fn Model.receive(edit self, at: Int, member: Int, figure: Int) -> Bool {
  loan = @loans[at]
  is_return = member == loan.lender
  if not loan.owed.has(figure) or loan.starts > @today { return false }
  (from, to) = if is_return { (some(at), loan.parent) } else { (loan.parent, some(at)) }
  if @figures[figure].traveling != at and @figures[figure] != Whereabouts { under: from } {
    return false
  }

  @figures[figure] = Whereabouts { under: to }
  if is_return and not @goes_out_again(at, figure) { @settle(at, figure) }
  true
}

pub fn Model.cancel(edit self, at: Int, figure: Int) -> Bool {
  place = @figures[figure]
  if place.traveling == at or @way_home(place.under).has(at) { return false }
  if not @loans[at].owed.has(figure) { return false }
  @settle(at, figure)
  true
}

fn Model.settle(edit self, at: Int, figure: Int) {
  for below in 0..@loans.size {
    if @way_home(below).has(at) { @loans[below].owed.retain(other => other != figure) }
  }
}
