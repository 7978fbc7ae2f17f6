// What's hidden from people who are on the same chain. Each scene is played with its secrets and
// without them, and no reply or refusal to an outsider may differ. access.tests covers strangers.
import server/scenarios { Reply }
import server/two_worlds
import ./conditions { Conditions }
import ./replies { refusal }
import ./scene { Offer, Show, join, lent_story, run_sql, with_server }

with scenarios

// Ids come from counters that everyone shares, so a gap shows that someone has added a row.
fn skip_ids() {
  run_sql("""
    select setval('loan_id_seq', 100), setval('handover_id_seq', 100),
      setval('performance_id_seq', 100)
    """)
}

// A secret that was refused would be kept too easily. Returns the first of the replies.
fn all_accepted(replies: [Reply]) -> Reply {
  for reply in replies { expect 200 <= reply.status() <= 204 }
  replies[0]
}

test "a lender learns nothing of the performances and figures that their plan doesn't spoil" {
  set_time_limit(10m)
  two_worlds.run(with_server, worlds => {
    story = lent_story()
    (puppeteer, student, arjuna) = (story.puppeteer, story.student, story.arjuna)
    own = student.add_set(["Petruk"]).figures
    april = Offer { to: student.id, figures: [arjuna], starts: 40, due: 50 }
    expect story.company.lend(story.set, april).status() == 201
    exam = Show { title: "Exam", date: 18, figures: [arjuna] }
    exam_id = student.perform(exam).int_at("id")
    wedding = puppeteer.perform(Show { date: 20, figures: [arjuna] }).int_at("id")

    larger_exam = Show { ..exam, kinds: [:paid], figures: [arjuna, story.semar] + own }
    _ = worlds.secretly(owner: student.client, outsiders: [puppeteer.client], () => all_accepted([
      student.perform(Show { date: 17, figures: [arjuna] }),  // It's over just in time.
      student.perform(Show { date: 45, figures: [arjuna] }),  // It's under another lender's loan.
      student.perform(Show { date: 19, figures: [story.semar] + own }),
      student.client.put("/performances/{exam_id}", larger_exam.body()),
    ]))
    skip_ids()

    expect puppeteer.get("/performances/{wedding}/plan").int_at("affected_performances.size") == 1
    expect refusal(puppeteer.cancel(story.loans[1], [arjuna])) == "wrong_figure"
  })
}

test "whatever date an owner tries, they learn nothing of performances without their figures" {
  set_time_limit(10m)
  two_worlds.run(with_server, worlds => {
    (sari, joko) = (join("sari"), join("joko"))
    (set, jokos) = (sari.add_set(["Arjuna"]), joko.add_set(["Petruk"]))
    loan = sari.lend(set, Offer { to: joko.id }).int_at("id")
    _ = worlds.secretly(owner: joko.client, outsiders: [sari.client], () => {
      joko.perform(Show { date: 10, figures: jokos.figures })
    })

    skip_ids()

    show = Show { date: 10, figures: set.figures }
    path = "/performances/{sari.perform(show).int_at("id")}"
    with_petruk = Show { ..show, figures: jokos.figures }
    expect sari.client.put(path, show.body()).status() == 200
    expect refusal(sari.client.put(path, with_petruk.body())) == "not_borrowed"
    expect sari.lend_onward(loan, Offer { to: joko.id, figures: jokos.figures }).status() == 403
    worlds.also_get(["01", "10", "11"].map(day => "/sets/{set.id}/plan?date=2027-03-{day}"))
  })
}

test "a borrower learns nothing of the days, conditions, figures or notes of a loan above" {
  set_time_limit(10m)
  two_worlds.run(with_server, worlds => {
    (sari, joko, wati, agus) = (join("sari"), join("joko"), join("wati"), join("agus"))
    set = sari.add_set(["Arjuna", "Semar"])
    arjuna = [set.figures[0]]
    strict = Conditions { onward_links: 2, forbids: [:paid], instructions: ["Keep dry"] }
    narrow = Offer { to: joko.id, figures: arjuna, due: 22, conditions: strict }
    wide = Offer { to: joko.id, starts: -5, due: 60, conditions: Conditions { onward_links: 9 } }
    above = worlds
      .secretly_either(
        owner: joko.client,
        outsiders: [wati.client],
        () => sari.lend(set, narrow),
        () => all_accepted([
          sari.lend(set, wide),
          sari.post("/loans/1/handovers", `{"action":"sent","figure_ids":[1,2],"note":"By train"}`),
        ]),
      )
      .int_at("id")
    skip_ids()

    passed_on = Conditions { ..strict, onward_links: 1 }
    onward = Offer { to: wati.id, figures: arjuna, due: 20, conditions: passed_on }
    own = joko.lend_onward(above, onward).int_at("id")
    _ = all_accepted([joko.receive(above, arjuna), wati.receive(own, arjuna)])

    // Each of these would fit inside the wide loan, and not the narrow one.
    fair = Offer { to: agus.id, due: 18 }
    for (code, reply) in [
      ("ends_too_late", wati.lend_onward(own, Offer { ..fair, due: 40 })),
      ("starts_too_early", wati.lend_onward(own, Offer { ..fair, starts: -1 })),
      ("loosens_condition", wati.lend_onward(own, Offer { ..fair, conditions: Conditions {} })),
      ("not_borrowed", wati.perform(Show { date: 40, figures: arjuna })),
      ("forbidden", wati.perform(Show { date: 10, kinds: [:paid], figures: arjuna })),
    ] {
      expect refusal(reply) == code
    }

    expect wati.client.patch("/loans/{own}", `{"due_on":"2027-04-09"}`).status() == 403
    expect refusal(wati.cancel(own, [set.figures[1]])) == "wrong_figure"
    expect wati.cancel(wati.lend_onward(own, fair).int_at("id")).status() == 200
  })
}

test "a borrower learns nothing of a lender's performances but the deadline that binds them" {
  set_time_limit(10m)
  two_worlds.run(with_server, worlds => {
    story = lent_story()
    (company, student, arjuna, semar) = (story.company, story.student, story.arjuna, story.semar)
    id = company.perform(Show { date: 20, figures: [semar] }).int_at("id")
    expect company.client.put("/performances/{id}/recall", "").status() == 204

    // Semar has to be home on the same day for this one.
    farther = Show { title: "Gala", date: 22, travel_days: 2, figures: [semar, story.bima] }
    _ = worlds.secretly(owner: company.client, outsiders: [student.client], () => {
      story.puppeteer.recall(Show { date: 5, figures: [story.bima] })  // The student hasn't got it.
      company.recall(Show { date: 21, figures: [semar] })  // The other recall is earlier.
      company.recall(Show { date: 30, figures: [arjuna] })  // It's due back by then anyway.
      all_accepted([
        company.perform(Show { date: 10, figures: [arjuna, semar] }),  // It isn't recalled.
        company.perform(Show { date: 14, figures: [arjuna] }),  // It clashes with the student's.
        story.puppeteer.perform(Show { date: 14, figures: [semar] }),  // So does this.
        company.client.put("/performances/{id}", farther.body()),
      ])
    })

    skip_ids()

    offer = Offer { to: story.friend.id, figures: [semar], due: 25 }
    expect refusal(student.lend_onward(story.loans[1], offer)) == "recalled"
    expect refusal(student.perform(Show { date: 15, figures: [semar] })) == "recalled"
    expect student.perform(Show { date: 14, figures: [arjuna, semar] }).status() == 201
    in_time = student.lend_onward(story.loans[1], Offer { ..offer, due: 15 }).int_at("id")
    expect student.cancel(in_time).status() == 200
  })
}

test "a borrower learns nothing of a performance that lends back but its break" {
  set_time_limit(10m)
  two_worlds.run(with_server, worlds => {
    (sari, joko, wati) = (join("sari"), join("joko"), join("wati"))
    set = sari.add_set(["Arjuna", "Semar"])
    arjuna = [set.figures[0]]
    season = Offer { to: joko.id, figures: arjuna, conditions: Conditions { onward_links: 1 } }
    loan = sari.lend(set, season).int_at("id")
    expect joko.receive(loan, arjuna).status() == 201
    festival = Show { date: 10, figures: arjuna, lends_back: true }
    sari.recall(festival)
    sari.recall(Show { date: 27, figures: arjuna })

    _ = worlds.secretly(owner: sari.client, outsiders: [joko.client], () => {
      sari.recall(Show { ..festival, title: "Gala", figures: set.figures })  // It's the same break.
      sari.recall(Show { ..festival, date: 29, travel_days: 2 })  // It's the same return.
      all_accepted([sari.perform(Show { ..festival, date: 20 })])  // It isn't recalled.
    })

    skip_ids()

    show = Show { date: 20, figures: arjuna }
    path = "/performances/{joko.perform(show).int_at("id")}"
    expect refusal(joko.client.put(path, Show { ..show, date: 12 }.body())) == "recalled"
    expect joko.client.put(path, show.body()).status() == 200

    expect refusal(joko.lend_onward(loan, Offer { to: wati.id, due: 16 })) == "recalled"
    with_a_break = joko.lend_onward(loan, Offer { to: wati.id, due: 17 }).int_at("id")
    expect joko.cancel(with_a_break).status() == 200
  })
}

test "until a loan starts, its borrower can't tell whether the figures are with someone else" {
  set_time_limit(10m)
  two_worlds.run(with_server, worlds => {
    (sari, joko, wati) = (join("sari"), join("joko"), join("wati"))
    set = sari.add_set(["Arjuna"])
    april = sari.lend(set, Offer { to: wati.id, starts: 40, due: 50 }).int_at("id")
    _ = worlds.secretly(owner: sari.client, outsiders: [wati.client], () => {
      lent = sari.lend(set, Offer { to: joko.id })
      all_accepted([lent, joko.receive(lent.int_at("id"), set.figures)])
    })

    skip_ids()

    expect refusal(wati.receive(april, set.figures)) == "not_started"
    expect refusal(wati.lend_onward(april, Offer { to: joko.id })) == "no_onward_loans"
    show = Show { date: 40, figures: set.figures }
    path = "/performances/{wati.perform(show).int_at("id")}"
    expect wati.client.put(path, show.body()).status() == 200
  })
}
