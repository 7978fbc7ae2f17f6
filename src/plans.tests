import server/scenarios { Reply }
import ./conditions { Conditions, Instruction }
import ./days { march }
import ./replies { ShownAway, away_in, deadlines_in, ids_in, problems_in, refusal }
import ./scene {
  Offer, Pair, Person, Show, Story, go_to_day, join, lent_pair, lent_story, promised_story, run_sql,
  unlent_story, with_server,
}

with scenarios

fn earliest_returns(plan: Reply) -> List<Int> { away_in(plan).map(away => away.earliest_return) }

// What a plan lists for a figure that its planner has taken on a trip.
fn on_tour(planner: Person, figure_id: Int, until: Int) -> ShownAway {
  ShownAway { figure_id, holder_id: planner.id, loan_ids: [], earliest_return: until }
}

fn is_all_clear(plan: Reply) -> Bool {
  plan.json_at("is_possible") == "true" and plan.json_at("problems") == "[]"
}

test "a plan has a deadline for every link, and the performances that those would spoil" {
  with_server(() => {
    story = lent_story()
    (arjuna, semar, loans) = (story.arjuna, story.semar, story.loans)
    expect story.friend.perform(Show { date: 12, figures: [arjuna] }).status() == 201
    friends = story.friend.perform(Show { date: 13, figures: [arjuna] }).int_at("id")
    expect story.student.perform(Show { date: 20, figures: [semar] }).status() == 201
    puppeteers = story.puppeteer.perform(Show { date: 26, figures: story.set.figures }).int_at("id")

    festival = Show { date: 20, travel_days: 1, figures: [arjuna, story.bima] }
    id = story.company.perform(festival).int_at("id")
    plan = story.company.get("/performances/{id}/plan")
    expect deadlines_in(plan)
      == [(loans[0], (16, 19, none)), (loans[1], (14, 16, none)), (loans[2], (13, 14, none))]
    expect ids_in(plan, "affected_performances") == [puppeteers, friends]
    expect plan.json_at("affected_performances.0.figure_ids") == "[{arjuna},{story.bima}]"
    expect plan.int_at("figures_away.0.holder_id") == story.friend.id
    expect story.puppeteer.get("/performances/{id}/plan").status() == 404

    expect story.student.receive(loans[2], [arjuna]).status() == 201
    replanned = story.company.get("/performances/{id}/plan")
    expect deadlines_in(replanned) == [(loans[0], (16, 19, none)), (loans[1], (14, 16, none))]
  })
}

test "an owner can try a date, and is told if the figures can't be home by then" {
  with_server(() => {
    story = lent_story()
    path = "/sets/{story.set.id}/plan?date=2027-03-0"
    too_soon = story.company.get("{path}6")
    expect too_soon.json_at("is_possible") == "false"
    expect too_soon.text_at("figures_away.0.earliest_return") == "2027-03-07"
    expect story.company.get("{path}6&figure_id={story.semar}").json_at("is_possible") == "true"
    expect story.company.get("{path}7").json_at("is_possible") == "true"
    expect story.puppeteer.get("{path}7").status() == 404

    go_to_day(8)
    expect refusal(story.company.get("{path}7")) == "date_passed"
  })
}

test "a plan covers loans that are only promised, unless they start after the performance" {
  with_server(() => {
    story = promised_story()
    april = Offer { to: story.friend.id, starts: 40, due: 50 }
    later = story.company.lend(story.set, april).int_at("id")

    path = "/sets/{story.set.id}/plan?figure_id={story.bima}&date="
    expect deadlines_in(story.company.get("{path}{march(39)}"))
      == [(story.loans[0], (27, 30, none))]
    plan = story.company.get("{path}{march(40)}")
    expect deadlines_in(plan) == [(story.loans[0], (27, 30, none)), (later, (38, 40, none))]
    expect [0, 1].map(at => plan.json_at("links.{at}.is_cut_short")) == ["false", "true"]
  })
}

test "a borrower's plan covers only the links below them" {
  with_server(() => {
    story = lent_story()
    id = story.student.perform(Show { date: 9, figures: [story.arjuna, story.semar] }).int_at("id")
    plan = story.student.get("/performances/{id}/plan")
    expect deadlines_in(plan) == [(story.loans[2], (8, 9, none))]
    expect plan.int_at("figures_away.size") == 1
    expect plan.json_at("figures_away.0.loan_ids") == "[{story.loans[2]}]"
    expect plan.text_at("figures_away.0.earliest_return") == "2027-03-02"
  })
}

test "a borrower's plan isn't possible while its figure is recalled" {
  with_server(() => {
    Pair { company, puppeteer, set, arjuna, .. } = lent_pair(starts: 1, due: 61, travel_days: 2)
    wedding = puppeteer.book(Show { date: 31, figures: [arjuna] })
    festival = company.book(Show { date: 21, figures: [arjuna] })
    festival.recall()

    lost = wedding.plan()
    expect lost.json_at("is_possible") == "false"
    expect problems_in(lost) == [(arjuna, "recalled")]
    expect is_all_clear(festival.plan())
    expect is_all_clear(company.get("/sets/{set.id}/plan?date={march(21)}"))

    festival.withdraw()
    expect is_all_clear(wedding.plan())
  })
}

test "a trip that has begun is finished before its figures start for home" {
  with_server(() => {
    Pair { company, puppeteer, set, arjuna, .. } = lent_pair(starts: -9, due: 61, travel_days: 1)
    tonight = puppeteer.perform(Show { date: 1, travel_days: 5, figures: [arjuna] }).int_at("id")

    too_soon = company.get("/sets/{set.id}/plan?date={march(3)}")
    expect earliest_returns(too_soon) == [8, 2] and too_soon.json_at("is_possible") == "false"
    expect ids_in(too_soon, "affected_performances") == [tonight]

    in_time = company.get("/sets/{set.id}/plan?date={march(8)}")
    expect earliest_returns(in_time) == [8, 2] and is_all_clear(in_time)
    expect ids_in(in_time, "affected_performances").is_empty()
  })
}

test "a trip that only sets out today doesn't hold a figure up" {
  with_server(() => {
    Pair { company, puppeteer, set, arjuna, .. } = lent_pair(starts: -9, due: 61, travel_days: 1)
    ahead = puppeteer.perform(Show { date: 6, travel_days: 5, figures: [arjuna] }).int_at("id")

    plan = company.get("/sets/{set.id}/plan?date={march(3)}")
    expect earliest_returns(plan) == [2, 2] and is_all_clear(plan)
    expect ids_in(plan, "affected_performances") == [ahead]
  })
}

test "every lender above waits for the holder's trip, until the figure is sent home" {
  with_server(() => {
    pair = lent_pair(starts: -9, due: 61, travel_days: 3)
    (student, figures) = (pair.student, [pair.arjuna])
    offer = Offer { to: student.id, starts: -9, due: 51, travel_days: 2 }
    onward = pair.puppeteer.lend_onward(pair.loan, offer).int_at("id")
    expect student.receive(onward, pair.set.figures).status() == 201
    expect student.perform(Show { date: 2, travel_days: 2, figures }).status() == 201

    festival = pair.company.book(Show { date: 21, figures })
    wedding = pair.puppeteer.book(Show { date: 21, figures })
    expect earliest_returns(festival.plan()) == [10]
    expect earliest_returns(wedding.plan()) == [7]

    expect student.send(onward, figures).status() == 201
    expect earliest_returns(festival.plan()) == [6]
  })
}

test "a trip counts even if its holder is overdue, and the loan that allowed it is gone" {
  with_server(() => {
    Pair { company, puppeteer, set, arjuna, .. } = lent_pair(starts: -9, due: -5, travel_days: 1)
    next = company.lend(set, Offer { to: puppeteer.id, starts: -4 }).int_at("id")
    expect puppeteer.perform(Show { date: 1, travel_days: 5, figures: [arjuna] }).status() == 201
    expect company.cancel(next).status() == 200

    plan = company.get("/sets/{set.id}/plan?date={march(1)}")
    expect earliest_returns(plan) == [8, 2] and ids_in(plan, "affected_performances").is_empty()
  })
}

test "a plan at home waits for the owner's own tour, and a plan with travel days doesn't" {
  with_server(() => {
    company = join("company")
    set = company.add_set(["Arjuna", "Semar"])
    figures = [set.figures[0]]
    booked = [6, 0].map(travel_days => company.perform(Show { date: 4, travel_days, figures }))
    for reply in booked {
      expect reply.status() == 201 and reply.json_at("problems") == "[]"
    }

    at_home = company.get("/performances/{booked[1].int_at("id")}/plan")
    expect away_in(at_home) == [on_tour(company, figures[0], until: 11)]
      and at_home.json_at("is_possible") == "false"
    afterward = company.get("/sets/{set.id}/plan?date={march(11)}")
    expect away_in(afterward) == [on_tour(company, figures[0], until: 11)]
      and is_all_clear(afterward)

    tour = company.get("/performances/{booked[0].int_at("id")}/plan")
    next_stop = company.get("/sets/{set.id}/plan?date={march(5)}&travel_days=6")
    for plan in [tour, next_stop] { expect away_in(plan).is_empty() and is_all_clear(plan) }
  })
}

test "a plan lists a figure on the planner's own trip in order, among those that are lent out" {
  with_server(() => {
    Story { company, puppeteer, set, arjuna, semar, .. } = unlent_story()
    loan = company.lend(set, Offer { to: puppeteer.id, figures: [semar], due: 60 }).int_at("id")
    expect puppeteer.receive(loan, [semar]).status() == 201
    _ = company.book(Show { date: 3, travel_days: 3, figures: [arjuna] })

    lent = ShownAway {
      figure_id: semar,
      holder_id: puppeteer.id,
      loan_ids: [loan],
      earliest_return: 3,
    }

    for (date, is_possible) in [(6, "false"), (7, "true")] {
      plan = company.get("/sets/{set.id}/plan?date={march(date)}")
      expect away_in(plan) == [on_tour(company, arjuna, until: 7), lent]
      expect plan.json_at("is_possible") == is_possible
    }
  })
}

test "a borrower's plan waits for their own trip, from the day after it sets out" {
  with_server(() => {
    Pair { puppeteer, arjuna, loan, .. } = lent_pair(starts: 1, due: 60, travel_days: 2)
    expect puppeteer.perform(Show { date: 5, travel_days: 3, figures: [arjuna] }).status() == 201
    at_home = puppeteer.book(Show { date: 6, figures: [arjuna] })

    go_to_day(2)
    expect away_in(at_home.plan()).is_empty() and is_all_clear(at_home.plan())
    go_to_day(3)
    plan = at_home.plan()
    expect away_in(plan) == [on_tour(puppeteer, arjuna, until: 9)]
      and plan.json_at("is_possible") == "false"

    expect puppeteer.send(loan, [arjuna]).status() == 201
    expect away_in(at_home.plan()).is_empty()
  })
}

test "an owner can plan, however much their borrowers have written in their onward loans" {
  set_time_limit(5m)
  with_server(() => {
    people = List.filled_by(22, _ => join("dalang"))
    (owner, set) = (people[0], people[0].add_set(["Arjuna"]))
    season = Offer { to: people[1].id, due: 200, conditions: Conditions { onward_links: 20 } }
    var loan = owner.lend(set, season).int_at("id")

    instructions = List.filled_by(50, line => Instruction("{line}".pad_start(500)))
    for link in 1..=20 {
      wordy = Conditions { onward_links: 20 - link, instructions }
      one_day = Offer { to: people[link + 1].id, due: 1, travel_days: 0, conditions: wordy }
      loan = people[link].lend_onward(loan, one_day).int_at("id")
    }

    // The same 20 onward loans are made again for each of the next 99 days. Checking the rules on
    // each would only take time.
    run_sql("alter table loan disable trigger user")
    run_sql("""
      insert into loan (id, parent_id, starts_on, due_on, set_id, lender_ids, lender_id,
        borrower_id, travel_days, onward_links, may_perform, forbids, instructions)
      select id + 20 * n, case when parent_id = 1 then 1 else parent_id + 20 * n end,
        starts_on + n, due_on + n, set_id, lender_ids, lender_id,
        borrower_id, travel_days, onward_links, may_perform, forbids, instructions
      from loan, generate_series(1, 99) n where parent_id is not null
      """)
    run_sql("alter table loan_figure disable trigger user")
    run_sql("""
      insert into loan_figure (loan_id, figure_id, lender_id, since)
      select id, {set.figures[0]}, lender_id, starts_on from loan where id > {loan}
      """)

    plan = owner.get("/sets/{set.id}/plan?date={march(150)}")
    expect plan.status() == 200 and plan.int_at("links.size") == 2001
  })
}
