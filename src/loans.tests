import random
import tasks
import server/scenarios { Reply }
import ./replies { ids_in, refusal }
import ./scene { Chest, Offer, Person, Show, join, promised_story, run_sql, with_server }

with scenarios

test "an owner lends a whole set, and only the two of them see the loan" {
  with_server(() => {
    (sari, joko, wati) = (join("sari"), join("joko"), join("wati"))
    set = sari.add_set(["Arjuna", "Semar"])
    asked = Conditions { forbids: [:outdoors], instructions: [`Say "no", {gently}`] }
    id = sari.lend(set, Offer { to: joko.id, conditions: asked }).int_at("id")

    seen = joko.get("/loans/{id}")
    expect ids_in(seen, "figures") == set.figures and seen.text_at("figures.0.stage") == "promised"
    expect seen.json_at("terms.conditions") == json.encode(asked)
    expect seen.text_at("terms.due_on") == "2027-03-30" and seen.json_at("is_open") == "true"
    expect ids_in(joko.get("/loans?is_open=true&set_id={set.id}"), "items") == [id]
    expect joko.get("/loans?is_open=false").int_at("items.size") == 0

    expect wati.get("/loans/{id}").status() == 404
    expect wati.get("/loans").int_at("items.size") == 0
    expect joko.lend(set, Offer { to: wati.id }).status() == 404
  })
}

test "a loan needs another member, figures from the set, and time to return" {
  with_server(() => {
    (sari, joko) = (join("sari"), join("joko"))
    (set, other) = (sari.add_set(["Arjuna"]), sari.add_set(["Bima"]))
    offer = Offer { to: joko.id }
    expect sari.lend(set, Offer { to: 99 }).status() == 400
    expect sari.lend(set, Offer { ..offer, figures: some([]) }).status() == 400
    expect sari.lend(set, Offer { ..offer, travel_days: -1 }).status() == 400
    expect refusal(sari.lend(set, Offer { to: sari.id })) == "already_in_chain"
    expect refusal(sari.lend(set, Offer { ..offer, figures: other.figures })) == "wrong_figure"
    expect refusal(sari.lend(sari.add_set([]), offer)) == "no_figures"
    expect refusal(sari.lend(set, Offer { ..offer, due: 2, travel_days: 2 })) == "too_short"
    expect sari.get("/loans").int_at("items.size") == 0
  })
}

test "a loan's chain, journey and instructions are accepted up to their limits" {
  with_server(() => {
    (sari, joko) = (join("sari"), join("joko"))
    set = sari.add_set(["Arjuna"])
    for (links, travel_days, lines, bytes, status) in [
      (21, 365, 50, 500, 400),
      (20, 366, 50, 500, 400),
      (20, 365, 51, 500, 400),
      (20, 365, 50, 501, 400),
      (20, 365, 50, 500, 201),
    ] {
      instructions = List.filled(lines, "x".repeat(bytes))
      asked = json.object().put("onward_links", links).put("instructions", instructions)
      body = json.object()
        .put("borrower_id", joko.id)
        .put("starts_on", "1900-01-01")
        .put("due_on", "2999-12-31")
        .put("travel_days", travel_days)
        .object("conditions", asked)
        .finish()
      expect sari.post("/sets/{set.id}/loans", body).status() == status
    }

    expect joko.get("/deadlines").text_at("items.0.returns.0.deadline.leave_by") == "2998-12-31"
  })
}

test "a figure can be promised to several borrowers, but not for the same day" {
  with_server(() => {
    (sari, joko, wati) = (join("sari"), join("joko"), join("wati"))
    set = sari.add_set(["Arjuna", "Semar"])
    first = Offer { to: joko.id, figures: [set.figures[0]], starts: 10, due: 20 }
    expect sari.lend(set, first).status() == 201

    expect refusal(sari.lend(set, Offer { to: wati.id, due: 10 })) == "already_promised"
    expect refusal(sari.lend(set, Offer { to: wati.id, starts: 20 })) == "already_promised"
    expect sari.lend(set, Offer { to: wati.id, due: 9 }).status() == 201
    expect sari.lend(set, Offer { to: wati.id, starts: 21 }).status() == 201
    expect sari.lend(set, Offer { ..first, figures: [set.figures[1]] }).status() == 201
  })
}

test "when a set is lent twice at once, only one borrower gets it" {
  with_server(() => {
    (sari, borrowers) = (join("sari"), [join("joko"), join("wati")])
    set = sari.add_set(["Arjuna"])
    statuses = simulate(only: [], () => {
      tasks.map_index(2, i => sari.lend(set, Offer { to: borrowers[i].id }).status())
    })

    expect statuses.sorted() == [201, 409]
  })
}

test "a lender has at most 100 open loans of a set" {
  with_server(() => {
    (sari, joko) = (join("sari"), join("joko"))
    set = sari.add_set(["Arjuna"])
    for day in 1..=101 {
      reply = sari.lend(set, Offer { to: joko.id, starts: day, due: day, travel_days: 0 })
      if day <= 100 { expect reply.status() == 201 } else { expect refusal(reply) == "over_quota" }
    }
  })
}

test "a lender makes at most 100,000 loans, counting closed ones but not those below them" {
  set_time_limit(5m)
  with_server(() => {
    story = promised_story()

    // These have no figures, so they're closed. Checking the rules on each would only take time.
    run_sql("alter table loan disable trigger user")
    run_sql("""
      insert into loan (set_id, lender_ids, lender_id, borrower_id, starts_on, due_on,
        travel_days, onward_links, may_perform, forbids, instructions)
      select set_id, lender_ids, lender_id, borrower_id, starts_on, due_on,
        travel_days, onward_links, may_perform, forbids, instructions
      from loan, generate_series(1, 99998) where id = {story.loans[0]}
      """)
    run_sql("alter table loan enable trigger user")

    (last, extra) = (story.company.add_set(["Petruk"]), story.company.add_set(["Gareng"]))
    offer = Offer { to: story.friend.id, due: 20 }
    expect story.company.lend(last, offer).status() == 201
    expect refusal(story.company.lend(extra, offer)) == "over_quota"

    bima = Offer { ..offer, figures: [story.bima] }
    expect story.puppeteer.lend_onward(story.loans[0], bima).status() == 201
  })
}

test "onward loans inherit the conditions, and are seen by every lender above them" {
  with_server(() => {
    story = promised_story()
    last = story.company.get("/loans/{story.loans[2]}")
    expect last.int_at("parent_id") == story.loans[1]
    expect last.json_at("terms.conditions")
      == `{"onward_links":0,"may_perform":true,"forbids":["outdoors"],"instructions":["Keep dry"]}`

    expect ids_in(story.company.get("/loans"), "items") == story.loans
    expect ids_in(story.student.get("/loans"), "items") == story.loans[1..]
    expect ids_in(story.friend.get("/loans"), "items") == story.loans[2..]
  })
}

test "an onward loan has to end in time, and can't loosen a condition" {
  with_server(() => {
    story = promised_story()
    fair = Offer { to: story.friend.id, figures: [story.bima], due: 27 }
    for (code, offer) in [
      ("ends_too_late", Offer { ..fair, due: 28 }),
      ("starts_too_early", Offer { ..fair, starts: 0 }),
      ("loosens_condition", Offer { ..fair, conditions: Conditions { forbids: [:outdoors] } }),
      ("already_in_chain", Offer { ..fair, to: story.company.id }),
      ("already_promised", Offer { ..fair, figures: [story.semar] }),
    ] {
      expect refusal(story.puppeteer.lend_onward(story.loans[0], offer)) == code
    }

    late = story.puppeteer.lend_onward(story.loans[0], Offer { ..fair, due: 30 })
    expect late.contains("3 day(s) too late")
    expect story.puppeteer.lend_onward(story.loans[0], fair).status() == 201
  })
}

test "only the borrower lends onward, from what they borrowed, as far as the owner allows" {
  with_server(() => {
    story = promised_story()
    offer = Offer { to: join("stranger").id, due: 10 }
    expect story.company.lend_onward(story.loans[0], offer).status() == 403
    expect story.student.lend_onward(story.loans[0], offer).status() == 404
    expect refusal(story.friend.lend_onward(story.loans[2], offer)) == "no_onward_loans"

    not_theirs = Offer { ..offer, figures: [story.bima] }
    expect refusal(story.student.lend_onward(story.loans[1], not_theirs)) == "wrong_figure"
  })
}

fn patch(person: Person, loan: Int, body: Str) -> Reply {
  person.client.patch("/loans/{loan}", body)
}

test "a lender extends a loan as far as the loan above, other promises and recalls allow" {
  with_server(() => {
    story = promised_story()
    (company, puppeteer, first, second) =
      (story.company, story.puppeteer, story.loans[0], story.loans[1])
    expect refusal(patch(puppeteer, second, `{"due_on":"2027-03-28"}`)) == "ends_too_late"
    expect patch(company, first, `{"due_on":"2027-03-31"}`).status() == 200
    expect patch(puppeteer, second, `{"due_on":"2027-03-28"}`).text_at("terms.due_on")
      == "2027-03-28"
    expect refusal(patch(puppeteer, second, `{"due_on":"2027-03-27"}`)) == "cannot_shorten"
    expect patch(company, second, `{"travel_days":1}`).status() == 403

    later = company.lend(story.set, Offer { to: story.friend.id, starts: 40, due: 50 }).int_at("id")
    expect refusal(patch(company, first, `{"due_on":"2027-04-09"}`)) == "already_promised"
    company.recall(Show { date: 35, figures: [story.bima] })
    expect refusal(patch(company, first, `{"due_on":"2027-04-05"}`)) == "recalled"
    expect refusal(patch(company, later, `{"starts_on":"2027-04-04"}`)) == "recalled"
    expect patch(company, later, `{"starts_on":"2027-04-05"}`).status() == 200

    expect company.cancel(later).status() == 200
    expect refusal(patch(company, later, `{"due_on":"2027-05-01"}`)) == "closed"
  })
}

test "a borrower can only add travel days, and only if their onward loans still fit" {
  with_server(() => {
    story = promised_story()
    (student, second) = (story.student, story.loans[1])
    expect patch(student, second, `{"travel_days":1}`).status() == 403
    expect patch(story.puppeteer, story.loans[0], `{"due_on":"2027-03-31"}`).status() == 403
    expect refusal(patch(student, second, `{"travel_days":3}`)) == "ends_too_late"

    expect student.cancel(story.loans[2]).status() == 200
    expect patch(student, second, `{"travel_days":3}`).int_at("terms.travel_days") == 3
    expect refusal(patch(student, second, `{"travel_days":27}`)) == "too_short"
  })
}

test "when a loan is extended and its new days are promised at once, only one of those happens" {
  with_server(() => {
    (sari, joko) = (join("sari"), join("joko"))
    set = sari.add_set(["Arjuna"])
    loan = sari.lend(set, Offer { to: joko.id }).int_at("id")
    april = Offer { to: joko.id, starts: 31, due: 50 }
    statuses = simulate(only: [], () => tasks.map_index(2, i => {
      reply = if i == 0 {
        patch(sari, loan, `{"due_on":"2027-03-31"}`)
      } else {
        sari.lend(set, april)
      }

      reply.status()
    }))

    expect statuses == [200, 409] or statuses == [409, 201]
  })
}

// Lends a full set twice, for different days, and returns those loans. The first has already had
// 49,990 figures promised onward and canceled.
fn nearly_crowded(owner: Person, borrower: Person, set: Chest) -> (Int, Int) {
  offer = Offer { to: borrower.id, travel_days: 0, conditions: Conditions { onward_links: 20 } }
  crowded = owner.lend(set, Offer { ..offer, due: 99 }).int_at("id")
  later = owner.lend(set, Offer { ..offer, starts: 100, due: 199 }).int_at("id")

  // Checking the rules on each of these would only take time.
  run_sql("alter table loan_figure disable trigger user")
  run_sql("""
    with onward as (
      insert into loan (set_id, parent_id, lender_ids, lender_id, borrower_id, starts_on, due_on,
        travel_days, onward_links, may_perform, forbids, instructions)
      select set_id, id, lender_ids || borrower_id, borrower_id, 1, starts_on, due_on,
        travel_days, 0, may_perform, forbids, instructions
      from loan, generate_series(1, 50) where id = {crowded}
      returning id, lender_id, starts_on)
    insert into loan_figure (loan_id, figure_id, lender_id, stage, since)
    select onward.id, figure.id, lender_id, 'canceled', starts_on from onward, figure limit 49990
    """)
  run_sql("alter table loan_figure enable trigger user")
  (crowded, later)
}

// A loan that can be lent on from. Its borrower is the member at `depth`.
data Branch { loan: Int, depth: Int, day: Int?, figures: List<Int> }

// An owner's receipt takes time for each of these, whoever promised it and even if it's canceled.
test "however borrowers lend onward, at most 50,000 figures pile up below one loan" (seed: u64) {
  set_time_limit(5m)
  with_server(() => {
    people = List.filled_by(14, _ => join("dalang"))
    set = people[0].add_set(List.filled(1000, "Buta"))
    (crowded, later) = nearly_crowded(people[0], people[1], set)
    root = Branch { loan: crowded, depth: 1, day: none, figures: set.figures[..3] }

    var rng = random.new(seed), piled_up = 49_990, from = copy root
    for step in 1..=12 {
      day = from.day else step
      figures = from.figures.first_items(1 + rng.below(3))
      offer = Offer {
        to: people[from.depth + 1].id,
        figures,
        starts: day,
        due: day,
        travel_days: 0,
      }

      reply = people[from.depth].lend_onward(from.loan, offer)
      if piled_up + figures.size > 50_000 {
        expect refusal(reply) == "over_quota"
        from = copy root
        continue
      }

      piled_up += figures.size
      from = Branch { loan: reply.int_at("id"), depth: from.depth + 1, day, figures }
      if rng.below(3) == 0 {
        if rng.below(2) == 0 { expect people[from.depth].cancel(from.loan).status() == 200 }
        from = copy root
      }
    }

    beside = Offer { to: people[2].id, figures: root.figures, starts: 100, due: 110 }
    expect people[1].lend_onward(later, beside).status() == 201
  })
}

test "when two onward loans ask for the last of that room at once, only one gets it" {
  set_time_limit(5m)
  with_server(() => {
    (sari, joko, wati) = (join("sari"), join("joko"), join("wati"))
    set = sari.add_set(List.filled(1000, "Buta"))
    (crowded, _) = nearly_crowded(sari, joko, set)
    offers = [set.figures[..10], set.figures[10..20]].map(figures => Offer { to: wati.id, figures })
    statuses = simulate(only: [], () => {
      tasks.map_index(2, i => joko.lend_onward(crowded, offers[i]).status())
    })

    expect statuses.sorted() == [201, 409]
  })
}
