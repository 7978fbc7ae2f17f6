// Drives the server and the model side by side, and expects them to accept the same requests.
import json
import random { Rng }
import server/scenarios { Reply }
import ./conditions { Conditions, Kind }
import ./days { march }
import ./model { Model, ModelLoan, ModelShow, Whereabouts }
import ./replies { problems_in, refusal }
import ./scene { Booking, Chest, Offer, Person, Show, go_to_day, join }

pub const both_figures: List<Int> = [0, 1]

// It has the server's id for each of the model's positions.
pub data Trial {
  rng: Rng,
  people: List<Person>,
  set: Chest,
  model: Model,
  loan_ids: List<Int> = [],
  show_ids: List<Int> = [],
}

pub fn Trial.new(seed: u64) -> Trial {
  people = ["sari", "joko", "wati", "agus", "dewi"].map(name => join(name))
  set = people[0].add_set(["Arjuna", "Semar"])
  empty = Model { figures: List.filled(2, Whereabouts {}) }
  Trial { rng: random.new(seed), people, set, model: empty }
}

pub fn Trial.ids_of(self, figures: [Int]) -> List<Int> { figures.map(at => @set.figures[at]) }

pub fn Trial.booking(self, at: Int) -> Booking {
  Booking { performer: @people[@model.shows[at].member], id: @show_ids[at] }
}

pub fn Trial.problems_of(self, show: ModelShow) -> List<(Int, Text)> {
  show.figures.filter_map(figure => (@set.figures[figure], try @model.problem(show, figure)))
}

// For each of a member's performances, the figures that it's told it can't have.
pub fn Trial.figures_lost_by(self, member: Int) -> List<List<Int>> {
  theirs = List.filled_by(@show_ids.size, i => i).filter(at => @model.shows[at].member == member)
  theirs.map(at => problems_in(@booking(at).get()).map(((figure_id, _)) => figure_id))
}

// ## Steps, each taken on both sides

fn was_accepted(reply: Reply, should_be: Bool, status: Int = 201) -> Bool {
  expect reply.status() == if should_be { status } else { 409 }
  should_be
}

// If it `inherits` its conditions, the request leaves them out.
fn Trial.lend(edit self, new: ModelLoan, inherits: Bool = false) -> Bool {
  ModelLoan { starts, due, travel_days, conditions, .. } = new
  offer = Offer {
    to: @people[new.borrower].id,
    figures: @ids_of(new.owed),
    starts,
    due,
    travel_days,
    conditions: if inherits { none } else { conditions },
  }

  lender = @people[new.lender]
  reply = match new.parent {
    some(at) => lender.lend_onward(@loan_ids[at], offer)
    none => lender.lend(@set, offer)
  }

  if not was_accepted(reply, @model.lend(new)) { return false }
  @loan_ids.push(reply.int_at("id"))
  true
}

// The model moves one figure at a time, so it has to accept all of these or none.
pub fn Trial.send(edit self, at: Int, member: Int, figures: [Int]) -> Bool {
  reply = @people[member].send(@loan_ids[at], @ids_of(figures))
  figures.all(figure => was_accepted(reply, @model.send(at, member, figure)))
}

pub fn Trial.receive(edit self, at: Int, member: Int, figures: [Int]) -> Bool {
  reply = @people[member].receive(@loan_ids[at], @ids_of(figures))
  figures.all(figure => was_accepted(reply, @model.receive(at, member, figure)))
}

fn Trial.cancel(edit self, at: Int, member: Int, figure: Int) -> Bool {
  reply = @people[member].cancel(@loan_ids[at], @ids_of([figure]))
  was_accepted(reply, @model.cancel(at, figure), 200)
}

fn Trial.request_for(self, show: ModelShow) -> Show {
  ModelShow { date, travel_days, kinds, lends_back, .. } = show
  Show { date, travel_days, kinds, lends_back, figures: @ids_of(show.figures) }
}

pub fn Trial.perform(edit self, show: ModelShow) {
  reply = @people[show.member].perform(@request_for(show))
  if not was_accepted(reply, @model.can_perform(show)) {
    reasons = @problems_of(show).map(((_, reason)) => reason)
    code = reasons.first_where(reason => reason != "sent_home") else "sent_home"
    expect refusal(reply) == if show.date < @model.today { "date_passed" } else { code }
    return
  }

  @model.shows.push(show)
  @show_ids.push(reply.int_at("id"))
}

pub fn Trial.recall(edit self, at: Int) {
  ModelShow { member, date, .. } = @model.shows[at]
  reply = @people[member].client.put("/performances/{@show_ids[at]}/recall", "")
  if was_accepted(reply, date >= @model.today, 204) { @model.shows[at].is_recalling = true }
}

pub fn Trial.perform_and_recall(edit self, show: ModelShow) {
  added = @show_ids.size
  @perform(show)
  if @show_ids.size > added { @recall(added) }
}

pub fn Trial.skip_days(edit self, passed: Int) {
  @model.let_days_pass(passed)
  go_to_day(@model.today)
}

// ## Drawn steps

fn Trial.pick_figures(edit self) -> List<Int> {
  if @rng.below(3) > 0 { both_figures } else { [@rng.below(2)] }
}

// Half of the time, this loosens or tightens one of the conditions.
fn Trial.vary(edit self, usual: Conditions) -> Conditions {
  var varied = copy usual
  match @rng.below(16) {
    0 => varied.onward_links += 1
    1 => varied.onward_links = min(usual.onward_links, 1)
    2 => varied.may_perform = not usual.may_perform
    3 | 4 => varied.forbids.push([Kind.paid, :outdoors][@rng.below(2)])
    5 => _ = varied.forbids.pop()
    6 => varied.instructions.insert(0, "No oil lamps")
    7 => _ = varied.instructions.pop()
    else => {}
  }

  varied
}

const owners_conditions = Conditions {
  onward_links: 9,
  forbids: [:abroad],
  instructions: ["Keep dry"],
}

// Most loans come from a recent one, and nearly fill it, so that chains grow and limits are met.
pub fn Trial.draw_loan(edit self) {
  count = @model.loans.size
  parent = if count > 0 and @rng.below(4) > 0 {
    some(count - 1 - @rng.below(min(count, 3)))
  } else {
    none
  }

  (lender, first, last) = match parent {
    some(at) => (@model.loans[at].borrower, @model.loans[at].starts, @model.loans[at].due)
    none => (0, @model.today, @model.today + 20)
  }

  starts = first + [0, 0, 0, 0, 0, -1, 6, 12][@rng.below(8)]
  due = last - [0, 1, 2, 2, 3, 10][@rng.below(6)]
  owed = @pick_figures()
  (borrower, travel_days) = (@rng.below(@people.size), @rng.below(3))
  usual = parent.map(at => {
    above = @model.loans[at].conditions
    Conditions { ..copy above, onward_links: max(above.onward_links - 1, 0) }
  })

  conditions = @vary(usual else owners_conditions)
  new = ModelLoan { parent, lender, borrower, starts, due, travel_days, conditions, owed }
  _ = @lend(new, inherits: usual == conditions)
}

pub fn Trial.reschedule(edit self) {
  count = @model.loans.size
  if count == 0 { return }
  at = count - 1 - @rng.below(min(count, 4))
  before = copy @model.loans[at]
  member = if @rng.below(3) == 0 { before.borrower } else { before.lender }

  // A gain is time for the borrower.
  gain = [-2, -1, -1, 0, 1, 1, 2, 6][@rng.below(8)]
  var after = copy before
  body = match @rng.below(3) {
    0 => {
      after.starts -= gain
      json.object().put("starts_on", march(after.starts)).finish()
    }
    1 if gain <= before.travel_days => {
      after.travel_days -= gain
      json.object().put("travel_days", after.travel_days).finish()
    }
    else => {
      after.due += gain
      json.object().put("due_on", march(after.due)).finish()
    }
  }

  reply = @people[member].client.patch("/loans/{@loan_ids[at]}", body)
  refused = if member == before.borrower and gain > 0 { 403 } else { 409 }
  expect reply.status() == if @model.reschedule(at, member, after) { 200 } else { refused }
}

pub fn Trial.move_a_figure(edit self) {
  figure = @rng.below(2)
  open = List.filled_by(@loan_ids.size, i => i).filter(i => @model.loans[i].owed.has(figure))
  at = @rng.choice(open) else return
  member = if @rng.below(4) == 0 { @model.loans[at].lender } else { @model.loans[at].borrower }
  _ = match @rng.below(10) {
    0 => @cancel(at, member, figure)
    1..=3 => @send(at, member, [figure])
    else => @receive(at, member, [figure])
  }
}

// Most performances are by one side of an open loan, and many are close to its deadline.
pub fn Trial.pick_show(edit self) -> ModelShow {
  var show = ModelShow {
    member: @rng.below(@people.size),
    figures: @pick_figures(),
    date: @model.today - 1 + @rng.below(16),
    travel_days: @rng.below(2),
    kinds: [Kind.paid, :outdoors].filter(_ => @rng.below(3) == 0),
    lends_back: @rng.below(2) == 0,
    is_recalling: false,
  }

  open = List.filled_by(@loan_ids.size, i => i).filter(i => @model.loans[i].owed.size > 0)
  if @rng.below(5) > 0 and @rng.choice(open) is some(at) {
    loan = @model.loans[at]
    show.member = if @rng.below(3) == 0 { loan.lender } else { loan.borrower }
    if @rng.below(3) == 0 {
      show.date = @model.binding_day_to_leave(at, show.figures[0]) - @rng.below(3)
    }
  }

  show
}

pub fn Trial.change_a_performance(edit self) {
  count = @show_ids.size
  if count == 0 { return }
  at = count - 1 - @rng.below(min(count, 4))
  match @rng.below(8) {
    0 => {
      @booking(at).delete()
      _ = (@model.shows.remove(at), @show_ids.remove(at))
    }
    1 => {
      @booking(at).withdraw()
      @model.shows[at].is_recalling = false
      @model.shows[at].has_lapsed = false
    }
    2 | 3 => {
      new = @pick_show()
      @replace_show(at, new)
    }
    else => @recall(at)
  }
}

pub fn Trial.replace_show(edit self, at: Int, new: ModelShow) {
  ModelShow { member, is_recalling, lends_back, .. } = @model.shows[at]
  given = if @rng.below(2) == 0 { some(new.lends_back) } else { none }
  moved = ModelShow { ..copy new, member, is_recalling, lends_back: given else lends_back }
  reply = @booking(at).put(Show { ..@request_for(moved), lends_back: given })
  if was_accepted(reply, @model.can_perform(moved), 200) { @model.shows[at] = moved }
}

pub fn Trial.let_days_pass(edit self) { @skip_days([0, 0, 0, 1, 1, 1, 2, 7][@rng.below(8)]) }

// ## A season on one chain

// Passes both figures from member 0 to 1, and on to 2, under long loans that began weeks ago.
pub fn Trial.lend_for_the_season(edit self) {
  for lender in 0..2 {
    (borrower, starts, due, travel_days) = (lender + 1, -20, 90 - 5 * lender, @rng.below(3))
    conditions = Conditions { onward_links: 1 - lender }
    parent = if lender == 0 { none } else { some(lender - 1) }
    owed = both_figures
    expect @lend(ModelLoan { parent, lender, borrower, starts, due, travel_days, conditions, owed })
    expect @receive(lender, borrower, both_figures)
  }
}

// Takes a figure one link toward its owner, or toward the end of the season's chain.
pub fn Trial.pass_along(edit self) {
  figure = @rng.below(2)
  holder = @model.holder(figure)
  member = if holder == 1 { 2 * @rng.below(2) } else { 1 }
  at = min(holder, member)
  if @rng.below(2) == 0 { _ = @send(at, holder, [figure]) }
  _ = @receive(at, member, [figure])
}

// Makes two recalls for the next few days, by either of the season's lenders. Most lend back.
pub fn Trial.recall_soon(edit self) {
  for _ in 0..2 {
    (member, date, lends_back) = (@rng.below(2), @model.today + @rng.below(3), @rng.below(6) > 0)
    @perform_and_recall(ModelShow { ..@pick_show(), member, date, lends_back })
  }
}

// Promises the first figure down the season's chain again, for a few days.
pub fn Trial.lend_again(edit self) {
  var parent: Int? = none, starts = @rng.below(12)
  due = starts + 1 + @rng.below(5)
  for lender in 0..2 {
    (borrower, conditions) = (lender + 1, Conditions { onward_links: 1 - lender })
    new = ModelLoan { parent, lender, borrower, starts, due, travel_days: 0, conditions, owed: [0] }
    if not @lend(new) { return }
    parent = @loan_ids.size - 1
    starts += @rng.below(3)
  }
}
