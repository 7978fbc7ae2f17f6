// Each of these reads something from the server, and expects it to be what the model says.
import json
import server/scenarios { Reply }
import ./days { march }
import ./model { ModelShow }
import ./replies {
  Days, ShownAffected, ShownClash, ShownDues, ShownLink, affected_in, away_in, clashes_in, dues_in,
  ids_in, links_in, problems_in, refusal,
}
import ./trial { Trial }

pub fn holders_and_loans(trial: Trial) {
  set = trial.people[0].get("/sets/{trial.set.id}")
  for figure in 0..2 {
    expect set.int_at("figures.{figure}.holder_id") == trial.people[trial.model.holder(figure)].id

    shown = json.parse(trial.people[0].get("/figures/{trial.set.figures[figure]}").body)
    chain =
      shown.at("chain").items().map(link => (link.at("loan_id").int(), link.at("stage").text()))
    away =
      trial.model.away_under(figure).map(at => (trial.loan_ids[at], trial.model.stage(at, figure)))
    expect chain == away.reversed()
  }

  open = ids_in(trial.people[0].get("/loans?is_open=true"), "items")
  for at, loan in trial.model.loans { expect open.has(trial.loan_ids[at]) == (loan.owed.size > 0) }
}

pub fn deadlines(trial: Trial, member: Int) {
  var expected = List<(Int, Int, Days, Int?)>(), listed = List<(Int, Int, Days, Int?)>()
  for at, loan in trial.model.loans {
    if loan.borrower != member { continue }
    for figure in loan.owed {
      leave_by = trial.model.binding_day_to_leave(at, figure)
      days: Days = (leave_by, leave_by + loan.travel_days, none)
      recalled_by = trial.model.recaller(at, figure).map(lender => trial.people[lender].id)
      expected.push((trial.loan_ids[at], trial.set.figures[figure], days, recalled_by))
    }
  }

  for owed in dues_in(trial.people[member].get("/deadlines")) {
    expect owed.returns.map(((_, (_, back_by, _), _)) => back_by).is_sorted()
    for (figure_ids, days, recalled_by) in owed.returns {
      for figure_id in figure_ids { listed.push((owed.loan_id, figure_id, days, recalled_by)) }
    }

    breaks(trial, owed)
  }

  expect listed.sorted_by(((loan_id, figure_id, _, _)) => (loan_id, figure_id)) == expected
}

fn breaks(trial: Trial, owed: ShownDues) {
  at = trial.loan_ids.find(owed.loan_id) else panic("the model has every loan")
  var groups = Map<(Int, Int, Int), List<Int>>()
  for figure in trial.model.loans[at].owed {
    for gap in trial.model.breaks(at, figure) {
      key = (gap.leave_by, gap.resumes_on, trial.people[gap.member].id)
      _ = groups.get_or_insert(key, []).push_unique(trial.set.figures[figure])
    }
  }

  expect owed.breaks == groups.keys().sorted().map(key => {
    (leave_by, resumes_on, recalled_by) = key
    days: Days = (leave_by, leave_by + trial.model.loans[at].travel_days, resumes_on)
    (groups[key], days, some(recalled_by))
  })
}

pub fn performance(trial: Trial, show_at: Int) {
  show = trial.model.shows[show_at]
  shown = trial.booking(show_at).get()
  expect shown.json_at("is_recalling") == "{show.is_recalling}"
  expect shown.json_at("lends_back") == "{show.lends_back}"
  clashes(trial, show_at)
  plan = trial.booking(show_at).plan()
  if show.date < trial.model.today {
    expect problems_in(shown).is_empty() and refusal(plan) == "date_passed"
    return
  }

  expect problems_in(shown) == trial.problems_of(show)
  plan_links(trial, plan, show)
  plan_returns(trial, plan, show)
}

pub fn every_performance(trial: Trial) {
  for at in 0..trial.show_ids.size { performance(trial, at) }
}

pub fn clashes(trial: Trial, show_at: Int) {
  reply = trial.booking(show_at).clashes()
  expect clashes_in(reply) == trial.model.clashes(show_at).map(clash => ShownClash {
    id: trial.show_ids[clash.other],
    member_id: trial.booking(clash.other).performer.id,
    figure_ids: trial.ids_of(clash.figures),
    first_night: clash.first_night,
  })
}

pub fn listed_recalls(trial: Trial, member: Int) {
  page = json.parse(trial.people[member].get("/performances").body)
  listed =
    page.at("items").items().map(show => (show.at("id").int(), show.at("is_recalling").bool()))
  for at, show in trial.model.shows {
    if show.member == member { expect listed.has((trial.show_ids[at], show.is_recalling)) }
  }
}

fn plan_returns(trial: Trial, plan: Reply, need: ModelShow) {
  expected = need.figures.filter_map(figure => {
    back = try trial.model.soonest_back(need, figure)
    (trial.set.figures[figure], trial.people[trial.model.holder(figure)].id, back)
  })

  expect away_in(plan).map(away => (away.figure_id, away.holder_id, away.earliest_return))
    == expected

  problems = trial.problems_of(need)
  is_in_time = expected.all(((_, _, back)) => back <= need.date - need.travel_days)
  expect plan.json_at("is_possible") == "{is_in_time and problems.is_empty()}"
  expect problems_in(plan) == problems
}

fn plan_links(trial: Trial, plan: Reply, need: ModelShow) {
  var links = List<ShownLink>(), spoiled = List<ShownAffected>()
  for at, loan in trial.model.loans {
    (loan_id, needed) = (trial.loan_ids[at], trial.model.needed_from(at, need))
    if needed.is_empty() { continue }
    leave_by = trial.model.last_day_to_leave(at, [need])
    links.push(ShownLink {
      loan_id,
      figure_ids: trial.ids_of(needed),
      days: (leave_by, leave_by + loan.travel_days, trial.model.resumes_on(at, need)),
      is_cut_short: leave_by < trial.model.last_day_to_leave(at, []),
    })

    for show_at, show in trial.model.shows {
      figure_ids = trial.ids_of(trial.model.lost_by(show, at, need))
      if figure_ids.is_empty() { continue }
      (id, borrower_id) = (trial.show_ids[show_at], trial.people[show.member].id)
      spoiled.push(ShownAffected { id, borrower_id, date: show.date, figure_ids, loan_id })
    }
  }

  expect links_in(plan).sorted_by(link => link.loan_id) == links
  expect affected_in(plan).sorted_by(show => (show.loan_id, show.id)) == spoiled
}

// The owner tries a date, without entering a performance.
pub fn idea(edit trial: Trial) {
  tried = ModelShow { ..trial.pick_show(), member: 0, date: trial.model.today + trial.rng.below(8) }
  figures = trial.ids_of(tried.figures).map(id => "figure_id={id}").join("&")
  query = "date={march(tried.date)}&travel_days={tried.travel_days}&{figures}"
  plan = trial.people[0].get("/sets/{trial.set.id}/plan?{query}&lends_back={tried.lends_back}")
  plan_links(trial, plan, tried)
  plan_returns(trial, plan, tried)
}
