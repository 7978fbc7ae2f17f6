// Tests of the whole service. Each feature's own scenes are beside its module.
import random { Rng }
import server/scenarios { Reply }
import ./conditions { Conditions }
import ./days { march }
import ./model { Model, ModelLoan, ModelShow, Whereabouts }
import ./scene { Chest, Offer, Person, Show, ids_in, join, with_server }

with scenarios

// The server and the model side by side, with the server's id for each of the model's positions.
data Trial {
  rng: Rng,
  people: List<Person>,
  set: Chest,
  model: Model,
  loan_ids: List<Int> = [],
  show_ids: List<Int> = [],
}

fn was_accepted(reply: Reply, should_be: Bool, status: Int = 201) -> Bool {
  expect reply.status() == if should_be { status } else { 409 }
  should_be
}

// Most loans come from a recent one, and nearly fill it, so that chains grow and limits are met.
fn Trial.lend(edit self) {
  count = @model.loans.size
  parent = if count > 0 and @rng.below(4) > 0 {
    some(count - 1 - @rng.below(min(count, 3)))
  } else {
    none
  }

  (lender, first, last) = match parent {
    some(at) => (@model.loans[at].borrower, @model.loans[at].starts, @model.loans[at].due)
    none => (0, 1, 30)
  }

  starts = first + [0, 0, 0, 0, 0, -1, 12, 16][@rng.below(8)]
  due = last - [0, 1, 2, 2, 3, 15][@rng.below(6)]
  owed: List<Int> = if @rng.below(2) == 0 { [0, 1] } else { [@rng.below(2)] }
  (borrower, travel_days) = (@rng.below(@people.size), @rng.below(3))

  offer = Offer {
    to: @people[borrower].id,
    figures: owed.map(at => @set.figures[at]),
    starts,
    due,
    travel_days,
  }

  reply = match parent {
    some(at) => @people[lender].lend_onward(@loan_ids[at], offer)
    none => @people[0].lend(@set, Offer { ..offer, conditions: Conditions { onward_links: 9 } })
  }

  new = ModelLoan { parent, lender, borrower, starts, due, travel_days, owed }
  if was_accepted(reply, @model.lend(new)) { @loan_ids.push(reply.int_at("id")) }
}

fn Trial.move_a_figure(edit self) {
  figure = @rng.below(2)
  open = List.filled_by(@loan_ids.size, i => i).filter(i => @model.loans[i].owed.has(figure))
  at = @rng.choice(open) else return
  member = if @rng.below(4) == 0 { @model.loans[at].lender } else { @model.loans[at].borrower }
  (person, id, figures) = (@people[member], @loan_ids[at], [@set.figures[figure]])
  _ = match @rng.below(10) {
    0 => was_accepted(person.cancel(id, copy figures[..]), @model.cancel(at, figure), 200)
    1..=3 => was_accepted(person.send(id, figures), @model.send(at, member, figure))
    else => was_accepted(person.receive(id, figures), @model.receive(at, member, figure))
  }
}

fn Trial.perform(edit self) {
  (member, figure) = (@rng.below(@people.size), @rng.below(2))
  (date, travel_days, is_recalling) = (1 + @rng.below(30), @rng.below(2), @rng.below(6) == 0)
  reply = @people[member].perform(Show { date, travel_days, figures: [@set.figures[figure]] })
  show = ModelShow { member, figure, date, travel_days, is_recalling }
  if not was_accepted(reply, @model.perform(show)) { return }

  id = reply.int_at("id")
  @show_ids.push(id)
  if is_recalling {
    expect @people[member].client.put("/performances/{id}/recall", "").status() == 204
  }
}

fn Trial.compare_holders_and_loans(self) {
  set = @people[0].get("/sets/{@set.id}")
  for figure in 0..2 {
    expect set.int_at("figures.{figure}.holder_id") == @people[@model.holder(figure)].id
  }

  open = ids_in(@people[0].get("/loans?is_open=true"), "items")
  for at, loan in @model.loans { expect open.has(@loan_ids[at]) == (loan.owed.size > 0) }
}

fn Trial.compare_plan(self, show_at: Int) {
  need = @model.shows[show_at]
  var links = List<(Int, Text)>(), spoiled = List<Int>()
  for at, id in @loan_ids {
    if not @model.is_in_the_way(at, need) { continue }
    links.push((id, "{march(@model.last_day_to_leave(at, [need]))}"))
  }

  for at, show in @model.shows {
    if @model.is_spoiled(show, need) { spoiled.push(@show_ids[at]) }
  }

  reply = @people[need.member].get("/performances/{@show_ids[show_at]}/plan")
  planned = List.filled_by(reply.int_at("links.size"), at => {
    (reply.int_at("links.{at}.loan_id"), reply.text_at("links.{at}.deadline.leave_by"))
  })

  expect planned.sorted() == links and ids_in(reply, "affected_performances").sorted() == spoiled
}

test "the service agrees with a plain model" (seed: u64) {
  set_time_limit(5m)
  with_server(() => {
    people = ["sari", "joko", "wati", "agus", "dewi"].map(name => join(name))
    set = people[0].add_set(["Arjuna", "Semar"])
    empty = Model { figures: List.filled(2, Whereabouts {}) }
    var trial = Trial { rng: random.new(seed), people, set, model: empty }
    for _ in 0..20 {
      trial.lend()
      trial.perform()
      for _ in 0..2 { trial.move_a_figure() }
      trial.compare_holders_and_loans()
      if trial.show_ids.size > 0 {
        chosen = trial.rng.below(trial.show_ids.size)
        trial.compare_plan(chosen)
      }
    }

    for at in 0..trial.show_ids.size { trial.compare_plan(at) }
  })
}
