// Tests of the whole service. Each feature's own scenes are beside its module.
import json
import random { Rng }
import server/scenarios { Reply }
import ./conditions { Conditions, Instruction, Kind }
import ./days { march }
import ./model { Model, ModelLoan, ModelShow, Whereabouts }
import ./replies {
  Days, ShownAffected, ShownClash, ShownDues, ShownLink, affected_in, away_in, clashes_in, dues_in,
  ids_in, links_in, problems_in, refusal,
}
import ./scene { Chest, Offer, Person, Show, admin, bytes_kept, go_to_day, join, with_server }

with scenarios

// The server and the model side by side, with the server's id for each of the model's positions.
data Trial {
  rng: Rng,
  people: List<Person>,
  set: Chest,
  model: Model,
  loan_ids: List<Int> = [],
  show_ids: List<Int> = [],
}

fn Trial.new(seed: u64) -> Trial {
  people = ["sari", "joko", "wati", "agus", "dewi"].map(name => join(name))
  set = people[0].add_set(["Arjuna", "Semar"])
  empty = Model { figures: List.filled(2, Whereabouts {}) }
  Trial { rng: random.new(seed), people, set, model: empty }
}

fn was_accepted(reply: Reply, should_be: Bool, status: Int = 201) -> Bool {
  expect reply.status() == if should_be { status } else { 409 }
  should_be
}

fn Trial.pick_figures(edit self) -> List<Int> {
  if @rng.below(3) > 0 { [0, 1] } else { [@rng.below(2)] }
}

fn Trial.ids_of(self, figures: [Int]) -> List<Int> { figures.map(at => @set.figures[at]) }

// Half of the time, this loosens or tightens one of the conditions.
fn Trial.vary(edit self, usual: Conditions) -> Conditions {
  var varied = copy usual
  match @rng.below(16) {
    0 => varied.onward_links += 1
    1 => varied.onward_links = min(usual.onward_links, 1)
    2 => varied.may_perform = not usual.may_perform
    3 | 4 => varied.forbids.push([Kind.paid, :outdoors][@rng.below(2)])
    5 => _ = varied.forbids.pop()
    6 => varied.instructions.insert(0, "No oil lamps")
    7 => _ = varied.instructions.pop()
    else => {}
  }

  varied
}

const owners_conditions = Conditions {
  onward_links: 9,
  forbids: [:abroad],
  instructions: ["Keep dry"],
}

fn Trial.make_offer(self, parent: Int?, offer: Offer) -> Reply {
  match parent {
    some(at) => @people[@model.loans[at].borrower].lend_onward(@loan_ids[at], offer)
    none => @people[0].lend(@set, offer)
  }
}

// Most loans come from a recent one, and nearly fill it, so that chains grow and limits are met.
fn Trial.lend(edit self) {
  count = @model.loans.size
  parent = if count > 0 and @rng.below(4) > 0 {
    some(count - 1 - @rng.below(min(count, 3)))
  } else {
    none
  }

  (lender, first, last) = match parent {
    some(at) => (@model.loans[at].borrower, @model.loans[at].starts, @model.loans[at].due)
    none => (0, @model.today, @model.today + 20)
  }

  starts = first + [0, 0, 0, 0, 0, -1, 6, 12][@rng.below(8)]
  due = last - [0, 1, 2, 2, 3, 10][@rng.below(6)]
  owed = @pick_figures()
  (borrower, travel_days) = (@rng.below(@people.size), @rng.below(3))
  usual = parent.map(at => {
    above = @model.loans[at].conditions
    Conditions { ..copy above, onward_links: max(above.onward_links - 1, 0) }
  })

  conditions = @vary(usual else owners_conditions)

  offer = Offer {
    to: @people[borrower].id,
    figures: @ids_of(owed),
    starts,
    due,
    travel_days,
    conditions: if usual == conditions { none } else { conditions },
  }

  reply = @make_offer(parent, offer)
  new = ModelLoan { parent, lender, borrower, starts, due, travel_days, conditions, owed }
  if was_accepted(reply, @model.lend(new)) { @loan_ids.push(reply.int_at("id")) }
}

fn Trial.reschedule(edit self) {
  count = @model.loans.size
  if count == 0 { return }
  at = count - 1 - @rng.below(min(count, 4))
  before = copy @model.loans[at]
  member = if @rng.below(3) == 0 { before.borrower } else { before.lender }

  // A gain is time for the borrower.
  gain = [-2, -1, -1, 0, 1, 1, 2, 6][@rng.below(8)]
  var after = copy before
  body = match @rng.below(3) {
    0 => {
      after.starts -= gain
      json.object().put("starts_on", march(after.starts)).finish()
    }
    1 if gain <= before.travel_days => {
      after.travel_days -= gain
      json.object().put("travel_days", after.travel_days).finish()
    }
    else => {
      after.due += gain
      json.object().put("due_on", march(after.due)).finish()
    }
  }

  reply = @people[member].client.patch("/loans/{@loan_ids[at]}", body)
  refused = if member == before.borrower and gain > 0 { 403 } else { 409 }
  expect reply.status() == if @model.reschedule(at, member, after) { 200 } else { refused }
}

fn Trial.move_a_figure(edit self) {
  figure = @rng.below(2)
  open = List.filled_by(@loan_ids.size, i => i).filter(i => @model.loans[i].owed.has(figure))
  at = @rng.choice(open) else return
  member = if @rng.below(4) == 0 { @model.loans[at].lender } else { @model.loans[at].borrower }
  (person, id, figures) = (@people[member], @loan_ids[at], [@set.figures[figure]])
  _ = match @rng.below(10) {
    0 => was_accepted(person.cancel(id, copy figures[..]), @model.cancel(at, figure), 200)
    1..=3 => was_accepted(person.send(id, figures), @model.send(at, member, figure))
    else => was_accepted(person.receive(id, figures), @model.receive(at, member, figure))
  }
}

// Most performances are by one side of an open loan, and many are close to its deadline.
fn Trial.pick_show(edit self) -> ModelShow {
  var show = ModelShow {
    member: @rng.below(@people.size),
    figures: @pick_figures(),
    date: @model.today - 1 + @rng.below(16),
    travel_days: @rng.below(2),
    kinds: [Kind.paid, :outdoors].filter(_ => @rng.below(3) == 0),
    lends_back: @rng.below(2) == 0,
    is_recalling: false,
  }

  open = List.filled_by(@loan_ids.size, i => i).filter(i => @model.loans[i].owed.size > 0)
  if @rng.below(5) > 0 and @rng.choice(open) is some(at) {
    loan = @model.loans[at]
    show.member = if @rng.below(3) == 0 { loan.lender } else { loan.borrower }
    if @rng.below(3) == 0 {
      show.date = @model.binding_day_to_leave(at, show.figures[0]) - @rng.below(3)
    }
  }

  show
}

fn Trial.request_for(self, show: ModelShow) -> Show {
  ModelShow { date, travel_days, kinds, lends_back, .. } = show
  Show { date, travel_days, kinds, lends_back, figures: @ids_of(show.figures) }
}

fn Trial.perform(edit self, show: ModelShow) {
  reply = @people[show.member].perform(@request_for(show))
  if not was_accepted(reply, @model.can_perform(show)) {
    reasons = @problems_of(show).map(((_, reason)) => reason)
    code = reasons.first_where(reason => reason != "sent_home") else "sent_home"
    expect refusal(reply) == if show.date < @model.today { "date_passed" } else { code }
    return
  }

  @model.shows.push(show)
  @show_ids.push(reply.int_at("id"))
}

fn Trial.change_a_performance(edit self) {
  count = @show_ids.size
  if count == 0 { return }
  at = count - 1 - @rng.below(min(count, 4))
  show = copy @model.shows[at]
  (client, path) = (@people[show.member].client, "/performances/{@show_ids[at]}")
  match @rng.below(8) {
    0 => {
      expect client.delete(path).status() == 204
      _ = (@model.shows.remove(at), @show_ids.remove(at))
    }
    1 => {
      expect client.delete("{path}/recall").status() == 204
      @model.shows[at].is_recalling = false
      @model.shows[at].has_lapsed = false
    }
    2 | 3 => {
      new = @pick_show()
      @replace_show(at, new)
    }
    else => @recall(at)
  }
}

fn Trial.replace_show(edit self, at: Int, new: ModelShow) {
  ModelShow { member, is_recalling, lends_back, .. } = @model.shows[at]
  given = if @rng.below(2) == 0 { some(new.lends_back) } else { none }
  moved = ModelShow { ..copy new, member, is_recalling, lends_back: given else lends_back }
  request = Show { ..@request_for(moved), lends_back: given }
  reply = @people[member].client.put("/performances/{@show_ids[at]}", request.body())
  if was_accepted(reply, @model.can_perform(moved), 200) { @model.shows[at] = moved }
}

fn Trial.recall(edit self, at: Int) {
  ModelShow { member, date, .. } = @model.shows[at]
  reply = @people[member].client.put("/performances/{@show_ids[at]}/recall", "")
  if was_accepted(reply, date >= @model.today, 204) { @model.shows[at].is_recalling = true }
}

fn Trial.let_days_pass(edit self) { @skip_days([0, 0, 0, 1, 1, 1, 2, 7][@rng.below(8)]) }

fn Trial.skip_days(edit self, passed: Int) {
  @model.let_days_pass(passed)
  go_to_day(@model.today)
}

fn Trial.compare_holders_and_loans(self) {
  set = @people[0].get("/sets/{@set.id}")
  for figure in 0..2 {
    expect set.int_at("figures.{figure}.holder_id") == @people[@model.holder(figure)].id

    shown = json.parse(@people[0].get("/figures/{@set.figures[figure]}").body)
    chain =
      shown.at("chain").items().map(link => (link.at("loan_id").int(), link.at("stage").text()))
    away = @model.away_under(figure).map(at => (@loan_ids[at], @model.stage(at, figure)))
    expect chain == away.reversed()
  }

  open = ids_in(@people[0].get("/loans?is_open=true"), "items")
  for at, loan in @model.loans { expect open.has(@loan_ids[at]) == (loan.owed.size > 0) }
}

fn Trial.compare_deadlines(self, member: Int) {
  var expected = List<(Int, Int, Days, Int?)>(), listed = List<(Int, Int, Days, Int?)>()
  for at, loan in @model.loans {
    if loan.borrower != member { continue }
    for figure in loan.owed {
      leave_by = @model.binding_day_to_leave(at, figure)
      days: Days = (leave_by, leave_by + loan.travel_days, none)
      recalled_by = @model.recaller(at, figure).map(lender => @people[lender].id)
      expected.push((@loan_ids[at], @set.figures[figure], days, recalled_by))
    }
  }

  for owed in dues_in(@people[member].get("/deadlines")) {
    expect owed.returns.map(((_, (_, back_by, _), _)) => back_by).is_sorted()
    for (figure_ids, days, recalled_by) in owed.returns {
      for figure_id in figure_ids { listed.push((owed.loan_id, figure_id, days, recalled_by)) }
    }

    @compare_breaks(owed)
  }

  expect listed.sorted_by(((loan_id, figure_id, _, _)) => (loan_id, figure_id)) == expected
}

fn Trial.compare_breaks(self, owed: ShownDues) {
  at = @loan_ids.find(owed.loan_id) else panic("the model has every loan")
  var groups = Map<(Int, Int, Int), List<Int>>()
  for figure in @model.loans[at].owed {
    for gap in @model.breaks(at, figure) {
      key = (gap.leave_by, gap.resumes_on, @people[gap.member].id)
      _ = groups.get_or_insert(key, []).push_unique(@set.figures[figure])
    }
  }

  expect owed.breaks == groups.keys().sorted().map(key => {
    (leave_by, resumes_on, recalled_by) = key
    days: Days = (leave_by, leave_by + @model.loans[at].travel_days, resumes_on)
    (groups[key], days, some(recalled_by))
  })
}

fn Trial.problems_of(self, show: ModelShow) -> List<(Int, Text)> {
  show.figures.filter_map(figure => (@set.figures[figure], try @model.problem(show, figure)))
}

fn Trial.compare_performance(self, show_at: Int) {
  show = @model.shows[show_at]
  (person, path) = (@people[show.member], "/performances/{@show_ids[show_at]}")
  shown = person.get(path)
  expect shown.json_at("is_recalling") == "{show.is_recalling}"
  expect shown.json_at("lends_back") == "{show.lends_back}"
  @compare_clashes(show_at)
  plan = person.get("{path}/plan")
  if show.date < @model.today {
    expect problems_in(shown).is_empty() and refusal(plan) == "date_passed"
    return
  }

  expect problems_in(shown) == @problems_of(show)
  @compare_plan(plan, show)
  @compare_returns(plan, show)
}

fn Trial.compare_clashes(self, show_at: Int) {
  reply = @people[@model.shows[show_at].member].get("/performances/{@show_ids[show_at]}/clashes")
  expect clashes_in(reply) == @model.clashes(show_at).map(clash => ShownClash {
    id: @show_ids[clash.other],
    member_id: @people[@model.shows[clash.other].member].id,
    figure_ids: @ids_of(clash.figures),
    first_night: clash.first_night,
  })
}

fn Trial.compare_listed_recalls(self, member: Int) {
  page = json.parse(@people[member].get("/performances").body)
  listed =
    page.at("items").items().map(show => (show.at("id").int(), show.at("is_recalling").bool()))
  for at, show in @model.shows {
    if show.member == member { expect listed.has((@show_ids[at], show.is_recalling)) }
  }
}

fn Trial.compare_returns(self, plan: Reply, need: ModelShow) {
  expected = need.figures.filter_map(figure => {
    back = try @model.soonest_back(need, figure)
    (@set.figures[figure], @people[@model.holder(figure)].id, back)
  })

  expect away_in(plan).map(away => (away.figure_id, away.holder_id, away.earliest_return))
    == expected

  problems = @problems_of(need)
  is_in_time = expected.all(((_, _, back)) => back <= need.date - need.travel_days)
  expect plan.json_at("is_possible") == "{is_in_time and problems.is_empty()}"
  expect problems_in(plan) == problems
}

fn Trial.compare_plan(self, plan: Reply, need: ModelShow) {
  var links = List<ShownLink>(), spoiled = List<ShownAffected>()
  for at, loan in @model.loans {
    (loan_id, needed) = (@loan_ids[at], @model.needed_from(at, need))
    if needed.is_empty() { continue }
    leave_by = @model.last_day_to_leave(at, [need])
    links.push(ShownLink {
      loan_id,
      figure_ids: @ids_of(needed),
      days: (leave_by, leave_by + loan.travel_days, @model.resumes_on(at, need)),
      is_cut_short: leave_by < @model.last_day_to_leave(at, []),
    })

    for show_at, show in @model.shows {
      figure_ids = @ids_of(@model.lost_by(show, at, need))
      if figure_ids.is_empty() { continue }
      (id, borrower_id) = (@show_ids[show_at], @people[show.member].id)
      spoiled.push(ShownAffected { id, borrower_id, date: show.date, figure_ids, loan_id })
    }
  }

  expect links_in(plan).sorted_by(link => link.loan_id) == links
  expect affected_in(plan).sorted_by(show => (show.loan_id, show.id)) == spoiled
}

// The owner tries a date, without entering a performance.
fn Trial.compare_idea(edit self) {
  idea = ModelShow { ..@pick_show(), member: 0, date: @model.today + @rng.below(8) }
  figures = @ids_of(idea.figures).map(id => "figure_id={id}").join("&")
  query = "date={march(idea.date)}&travel_days={idea.travel_days}&{figures}"
  plan = @people[0].get("/sets/{@set.id}/plan?{query}&lends_back={idea.lends_back}")
  @compare_plan(plan, idea)
  @compare_returns(plan, idea)
}

test "the service agrees with a plain model" (seed: u64) {
  set_time_limit(5m)
  with_server(() => {
    var trial = Trial(seed)
    for _ in 0..20 {
      trial.lend()
      show = trial.pick_show()
      trial.perform(show)
      trial.change_a_performance()
      trial.reschedule()
      for _ in 0..2 { trial.move_a_figure() }
      trial.let_days_pass()
      trial.compare_holders_and_loans()
      trial.compare_idea()
      member = trial.rng.below(trial.people.size)
      trial.compare_deadlines(member)
      if trial.show_ids.size > 0 {
        chosen = trial.rng.below(trial.show_ids.size)
        trial.compare_performance(chosen)
      }
    }

    for at in 0..trial.show_ids.size { trial.compare_performance(at) }
  })
}

// Passes both figures from member 0 to 1, and on to 2, under long loans that began weeks ago.
fn Trial.lend_for_the_season(edit self) {
  for lender in 0..2 {
    (borrower, starts, due, travel_days) = (lender + 1, -20, 90 - 5 * lender, @rng.below(3))
    conditions = Conditions { onward_links: 1 - lender }
    offer = Offer { to: @people[borrower].id, starts, due, travel_days, conditions }
    parent = if lender == 0 { none } else { some(lender - 1) }
    @loan_ids.push(@make_offer(parent, offer).int_at("id"))
    new = ModelLoan { parent, lender, borrower, starts, due, travel_days, conditions, owed: [0, 1] }
    expect @model.lend(new)

    expect @people[borrower].receive(@loan_ids[lender], @set.figures).status() == 201
    for figure in 0..2 { expect @model.receive(lender, borrower, figure) }
  }
}

// Few of the loans above are old enough for a trip to be under way. Here trips often overlap.
test "the service agrees with the model while everyone on a chain is touring" (seed: u64) {
  set_time_limit(5m)
  with_server(() => {
    var trial = Trial(seed)
    trial.lend_for_the_season()
    for _ in 0..8 {
      date = trial.model.today + trial.rng.below(4)
      show = ModelShow { ..trial.pick_show(), date, travel_days: trial.rng.below(6) }
      trial.perform(show)
      trial.change_a_performance()
      trial.move_a_figure()
      trial.let_days_pass()
      trial.compare_idea()
      for at in 0..trial.show_ids.size { trial.compare_performance(at) }
    }
  })
}

// Whoever holds a figure books it both on the road and at home, as it moves along the chain.
test "the service agrees with the model as holders plan around their own tours" (seed: u64) {
  set_time_limit(5m)
  with_server(() => {
    var trial = Trial(seed)
    trial.lend_for_the_season()
    trial.recall_soon()
    for _ in 0..4 {
      for _ in 0..2 { trial.pass_along() }
      member = trial.model.holder(trial.rng.below(2))
      for travel_days in [1 + trial.rng.below(4), 0] {
        date = trial.model.today + trial.rng.below(6)
        trial.perform(ModelShow { ..trial.pick_show(), member, date, travel_days })
      }

      trial.move_a_figure()
      trial.let_days_pass()
      trial.compare_idea()
      for at in 0..trial.show_ids.size { trial.compare_performance(at) }
    }
  })
}

test "the service agrees with the model as recalls lapse and their performances move" (seed: u64) {
  set_time_limit(5m)
  with_server(() => {
    var trial = Trial(seed)
    trial.lend_for_the_season()
    for lender in 0..2 {
      show = ModelShow { ..trial.pick_show(), member: lender, date: 1 + trial.rng.below(3) }
      trial.perform(show)
    }

    for _ in 0..8 {
      lender = trial.rng.below(2)  // It's also the position of their performance.
      if trial.rng.below(2) == 0 { trial.recall(lender) }
      trial.let_days_pass()
      if trial.rng.below(3) > 0 {
        again = ModelShow { ..trial.pick_show(), date: trial.model.today - 1 + trial.rng.below(4) }
        trial.replace_show(lender, again)
      }

      trial.compare_deadlines(2)
      trial.compare_performance(lender)
      trial.compare_listed_recalls(lender)
    }
  })
}

// Takes a figure one link toward its owner, or toward the end of the season's chain.
fn Trial.pass_along(edit self) {
  figure = @rng.below(2)
  holder = @model.holder(figure)
  member = if holder == 1 { 2 * @rng.below(2) } else { 1 }
  at = min(holder, member)
  (id, figures) = (@loan_ids[at], [@set.figures[figure]])
  if @rng.below(2) == 0 {
    _ = was_accepted(@people[holder].send(id, figures), @model.send(at, holder, figure))
  }

  _ = was_accepted(@people[member].receive(id, figures), @model.receive(at, member, figure))
}

// The season's loans are nearly over, so some recalls give them a break and others end them.
test "the service agrees with the model as figures come home and are lent back" (seed: u64) {
  set_time_limit(5m)
  with_server(() => {
    var trial = Trial(seed)
    trial.lend_for_the_season()
    trial.skip_days(66)
    for _ in 0..8 {
      (member, lends_back) = (trial.rng.below(3), trial.rng.below(6) > 0)
      show = ModelShow { ..trial.pick_show(), member, lends_back }
      added = trial.show_ids.size
      trial.perform(show)
      if trial.show_ids.size > added { trial.recall(added) }
      for _ in 0..2 { trial.pass_along() }
      trial.let_days_pass()
      trial.compare_holders_and_loans()
      for borrower in 1..=2 { trial.compare_deadlines(borrower) }
      for at in 0..trial.show_ids.size { trial.compare_performance(at) }
    }
  })
}

// Makes two recalls for the next few days, by either of the season's lenders. Most lend back.
fn Trial.recall_soon(edit self) {
  for _ in 0..2 {
    (member, date, lends_back) = (@rng.below(2), @model.today + @rng.below(3), @rng.below(6) > 0)
    added = @show_ids.size
    @perform(ModelShow { ..@pick_show(), member, date, lends_back })
    if @show_ids.size > added { @recall(added) }
  }
}

// The week after a recall often runs into the season's last days.
test "the service agrees with the model as receipts are recorded late" (seed: u64) {
  set_time_limit(5m)
  with_server(() => {
    var trial = Trial(seed)
    trial.lend_for_the_season()
    trial.skip_days(66 + trial.rng.below(12))
    trial.recall_soon()
    trial.skip_days(2)
    for _ in 0..6 {
      trial.skip_days(1 + trial.rng.below(2))
      if trial.rng.below(6) == 0 { trial.change_a_performance() }
      for _ in 0..2 { trial.pass_along() }
      trial.compare_holders_and_loans()
      for borrower in 1..=2 { trial.compare_deadlines(borrower) }
    }
  })
}

// For each of a member's performances, the figures that it's told it can't have.
fn Trial.figures_lost_by(self, member: Int) -> List<List<Int>> {
  theirs = List.filled_by(@show_ids.size, i => i).filter(at => @model.shows[at].member == member)
  theirs.map(at => {
    shown = @people[member].get("/performances/{@show_ids[at]}")
    problems_in(shown).map(((figure_id, _)) => figure_id)
  })
}

// Each holder in turn sends both figures home, and their lender takes a while to say so.
test "a borrower who has sent a figure home loses nothing more when it's received" (seed: u64) {
  set_time_limit(5m)
  with_server(() => {
    var trial = Trial(seed)
    trial.lend_for_the_season()
    trial.skip_days(58 + trial.rng.below(12))
    for member in [1, 2, 1, 2] {
      date = trial.model.today + 6 + trial.rng.below(14)
      trial.perform(ModelShow { ..trial.pick_show(), member, date })
    }

    trial.recall_soon()
    for at in reverse 0..2 {
      (lender, borrower, id) = (at, at + 1, trial.loan_ids[at])
      expect trial.people[borrower].send(id, trial.set.figures).status() == 201
      for figure in 0..2 { expect trial.model.send(at, borrower, figure) }
      trial.skip_days(trial.rng.below(8))
      trial.perform(ModelShow { ..trial.pick_show(), member: borrower })

      before = trial.figures_lost_by(borrower)
      for show_at in 0..trial.show_ids.size { trial.compare_performance(show_at) }
      expect trial.people[lender].receive(id, trial.set.figures).status() == 201
      for figure in 0..2 { expect trial.model.receive(at, lender, figure) }
      expect trial.figures_lost_by(borrower) == before
    }
  })
}

// A figure leaves the season's loans halfway, and may be lent again around the bookings that
// remain.
test "the service agrees with the model as bookings clash and outlive their loans" (seed: u64) {
  set_time_limit(5m)
  with_server(() => {
    var trial = Trial(seed)
    trial.lend_for_the_season()
    for _ in 0..8 {
      (member, date) = (trial.rng.below(3), 2 + trial.rng.below(10))
      show = ModelShow { ..trial.pick_show(), member, date, travel_days: trial.rng.below(5) }
      trial.perform(show)
    }

    for at in reverse 0..2 {
      expect trial.people[at].receive(trial.loan_ids[at], trial.ids_of([0])).status() == 201
      expect trial.model.receive(at, at, 0)
    }

    for _ in 0..3 {
      trial.lend_again()
      for at in 0..trial.show_ids.size { trial.compare_clashes(at) }
      trial.let_days_pass()
    }
  })
}

// Promises the first figure down the season's chain again, for a few days.
fn Trial.lend_again(edit self) {
  var parent: Int? = none, starts = @rng.below(12)
  due = starts + 1 + @rng.below(5)
  for lender in 0..2 {
    (borrower, conditions) = (lender + 1, Conditions { onward_links: 1 - lender })
    offer = Offer {
      to: @people[borrower].id,
      figures: @ids_of([0]),
      starts,
      due,
      travel_days: 0,
      conditions,
    }

    reply = @make_offer(parent, offer)
    new = ModelLoan { parent, lender, borrower, starts, due, travel_days: 0, conditions, owed: [0] }
    if not was_accepted(reply, @model.lend(new)) { return }
    parent = @loan_ids.size
    @loan_ids.push(reply.int_at("id"))
    starts += @rng.below(3)
  }
}

// Sends a write twice under a new key. The repeat has to be answered as the first was.
fn Person.write_twice(self, method: Str, path: Str, body: Str = "") -> Reply {
  before = bytes_kept()
  client = @client.with_header("idempotency-key", "{method} {path}")
  (first, repeat) = (client.call(method, path, body), client.call(method, path, body))
  expect 200 <= first.status() <= 204
  expect repeat.status() == first.status() and repeat.body == first.body

  // A reply may echo the request, and the library keeps each id in it a second time.
  expect bytes_kept() - before <= 2 * body.size + 500
  first
}

// No quota counts keys, so what one keeps mustn't grow with what's already stored.
test "every write is repeated from a record that's about the size of its request" {
  with_server(() => {
    (sari, joko, wati) = (join("sari"), join("joko"), join("wati"))
    _ = Person { id: 1, client: admin() }.write_twice("POST", "/accounts", `{"name":"agus"}`)

    names = List.filled(100, "Buta Cakil")
    chest = json.object().put("name", "Kyai Kanyut").put("figures", names).finish()
    made = sari.write_twice("POST", "/sets", chest)
    (set, figures) = ("/sets/{made.int_at("id")}", ids_in(made, "figures"))
    _ = sari.write_twice("POST", "{set}/figures", `{"figures":["Arjuna"]}`)

    asked = Conditions { onward_links: 1, instructions: List.filled(50, Instruction("Keep dry")) }
    offer = Offer { to: joko.id, conditions: asked }
    loan = "/loans/{sari.write_twice("POST", "{set}/loans", offer.body()).int_at("id")}"
    _ = joko.write_twice("POST", "{loan}/onward-loans", Offer { to: wati.id, due: 20 }.body())
    _ = sari.write_twice("PATCH", loan, `{"travel_days":3}`)
    receipt = json.object().put("action", "received").put("figure_ids", figures).finish()
    _ = joko.write_twice("POST", "{loan}/handovers", receipt)
    _ = joko.write_twice("POST", "{loan}/cancel", "\{}")

    show = Show { date: 9, figures }.body()
    performance = "/performances/{sari.write_twice("POST", "/performances", show).int_at("id")}"
    _ = sari.write_twice("PUT", performance, show)
    _ = sari.write_twice("PUT", "{performance}/recall")
    _ = sari.write_twice("DELETE", "{performance}/recall")
    _ = sari.write_twice("DELETE", performance)
  })
}
