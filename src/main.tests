// Drawn histories of the whole service, which have to agree with a plain model. The steps are in
// trial.tests, and the comparisons in compare.tests. Each feature's scenes are beside its module.
import server/scenarios
import ./compare
import ./model { ModelShow }
import ./scene { with_server }
import ./trial { Trial, both_figures }

with scenarios

test "the service agrees with a plain model" (seed: u64) {
  set_time_limit(5m)
  with_server(() => {
    var trial = Trial(seed)
    for _ in 0..20 {
      trial.draw_loan()
      show = trial.pick_show()
      trial.perform(show)
      trial.change_a_performance()
      trial.reschedule()
      for _ in 0..2 { trial.move_a_figure() }
      trial.let_days_pass()
      compare.holders_and_loans(trial)
      compare.idea(edit trial)
      member = trial.rng.below(trial.people.size)
      compare.deadlines(trial, member)
      if trial.show_ids.size > 0 {
        chosen = trial.rng.below(trial.show_ids.size)
        compare.performance(trial, chosen)
      }
    }

    compare.every_performance(trial)
  })
}

// Few of the loans above are old enough for a trip to be under way. Here trips often overlap.
test "the service agrees with the model while everyone on a chain is touring" (seed: u64) {
  set_time_limit(5m)
  with_server(() => {
    var trial = Trial(seed)
    trial.lend_for_the_season()
    for _ in 0..8 {
      date = trial.model.today + trial.rng.below(4)
      show = ModelShow { ..trial.pick_show(), date, travel_days: trial.rng.below(6) }
      trial.perform(show)
      trial.change_a_performance()
      trial.move_a_figure()
      trial.let_days_pass()
      compare.idea(edit trial)
      compare.every_performance(trial)
    }
  })
}

// Whoever holds a figure books it both on the road and at home, as it moves along the chain.
test "the service agrees with the model as holders plan around their own tours" (seed: u64) {
  set_time_limit(5m)
  with_server(() => {
    var trial = Trial(seed)
    trial.lend_for_the_season()
    trial.recall_soon()
    for _ in 0..4 {
      for _ in 0..2 { trial.pass_along() }
      member = trial.model.holder(trial.rng.below(2))
      for travel_days in [1 + trial.rng.below(4), 0] {
        date = trial.model.today + trial.rng.below(6)
        trial.perform(ModelShow { ..trial.pick_show(), member, date, travel_days })
      }

      trial.move_a_figure()
      trial.let_days_pass()
      compare.idea(edit trial)
      compare.every_performance(trial)
    }
  })
}

test "the service agrees with the model as recalls lapse and their performances move" (seed: u64) {
  set_time_limit(5m)
  with_server(() => {
    var trial = Trial(seed)
    trial.lend_for_the_season()
    for lender in 0..2 {
      show = ModelShow { ..trial.pick_show(), member: lender, date: 1 + trial.rng.below(3) }
      trial.perform(show)
    }

    for _ in 0..8 {
      lender = trial.rng.below(2)  // It's also the position of their performance.
      if trial.rng.below(2) == 0 { trial.recall(lender) }
      trial.let_days_pass()
      if trial.rng.below(3) > 0 {
        again = ModelShow { ..trial.pick_show(), date: trial.model.today - 1 + trial.rng.below(4) }
        trial.replace_show(lender, again)
      }

      compare.deadlines(trial, 2)
      compare.performance(trial, lender)
      compare.listed_recalls(trial, lender)
    }
  })
}

// The season's loans are nearly over, so some recalls give them a break and others end them.
test "the service agrees with the model as figures come home and are lent back" (seed: u64) {
  set_time_limit(5m)
  with_server(() => {
    var trial = Trial(seed)
    trial.lend_for_the_season()
    trial.skip_days(66)
    for _ in 0..8 {
      (member, lends_back) = (trial.rng.below(3), trial.rng.below(6) > 0)
      trial.perform_and_recall(ModelShow { ..trial.pick_show(), member, lends_back })
      for _ in 0..2 { trial.pass_along() }
      trial.let_days_pass()
      compare.holders_and_loans(trial)
      for borrower in 1..=2 { compare.deadlines(trial, borrower) }
      compare.every_performance(trial)
    }
  })
}

// The week after a recall often runs into the season's last days.
test "the service agrees with the model as receipts are recorded late" (seed: u64) {
  set_time_limit(5m)
  with_server(() => {
    var trial = Trial(seed)
    trial.lend_for_the_season()
    trial.skip_days(66 + trial.rng.below(12))
    trial.recall_soon()
    trial.skip_days(2)
    for _ in 0..6 {
      trial.skip_days(1 + trial.rng.below(2))
      if trial.rng.below(6) == 0 { trial.change_a_performance() }
      for _ in 0..2 { trial.pass_along() }
      compare.holders_and_loans(trial)
      for borrower in 1..=2 { compare.deadlines(trial, borrower) }
    }
  })
}

// Each holder in turn sends both figures home, and their lender takes a while to say so.
test "a borrower who has sent a figure home loses nothing more when it's received" (seed: u64) {
  set_time_limit(5m)
  with_server(() => {
    var trial = Trial(seed)
    trial.lend_for_the_season()
    trial.skip_days(58 + trial.rng.below(12))
    for member in [1, 2, 1, 2] {
      date = trial.model.today + 6 + trial.rng.below(14)
      trial.perform(ModelShow { ..trial.pick_show(), member, date })
    }

    trial.recall_soon()
    for at in reverse 0..2 {
      (lender, borrower) = (at, at + 1)
      expect trial.send(at, borrower, both_figures)
      trial.skip_days(trial.rng.below(8))
      trial.perform(ModelShow { ..trial.pick_show(), member: borrower })

      before = trial.figures_lost_by(borrower)
      compare.every_performance(trial)
      expect trial.receive(at, lender, both_figures)
      expect trial.figures_lost_by(borrower) == before
    }
  })
}

// A figure leaves the season's loans halfway, and may be lent again around the bookings that
// remain.
test "the service agrees with the model as bookings clash and outlive their loans" (seed: u64) {
  set_time_limit(5m)
  with_server(() => {
    var trial = Trial(seed)
    trial.lend_for_the_season()
    for _ in 0..8 {
      (member, date) = (trial.rng.below(3), 2 + trial.rng.below(10))
      show = ModelShow { ..trial.pick_show(), member, date, travel_days: trial.rng.below(5) }
      trial.perform(show)
    }

    for at in reverse 0..2 { expect trial.receive(at, member: at, figures: [0]) }
    for _ in 0..3 {
      trial.lend_again()
      for at in 0..trial.show_ids.size { compare.clashes(trial, at) }
      trial.let_days_pass()
    }
  })
}
