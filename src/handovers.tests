import json
import tasks
import server/scenarios
import ./replies { refusal }
import ./scene {
  Offer, Pair, Show, go_to_day, join, lent_pair, lent_story, promised_pair, promised_story, run_sql,
  with_server,
}

with scenarios

test "a set's loan stays open until every figure has come back, link by link" {
  with_server(() => {
    story = lent_story()
    (company, puppeteer, student) = (story.company, story.puppeteer, story.student)
    (first, second, third) = (story.loans[0], story.loans[1], story.loans[2])
    expect refusal(company.receive(first, story.set.figures)) == "lent_onward"
    expect company.stages(first) == ["borrowed", "borrowed", "borrowed"]

    expect puppeteer.receive(second, [story.semar]).status() == 201
    expect company.receive(first, [story.semar, story.bima]).status() == 201
    expect student.receive(third, [story.arjuna]).status() == 201
    expect story.loans.map(loan => company.sees_open(loan)) == [true, true, false]

    expect puppeteer.receive(second, [story.arjuna]).status() == 201
    expect puppeteer.send(first, [story.arjuna]).status() == 201
    expect company.sees_open(first)  // The borrower's word isn't enough.

    expect company.receive(first, [story.arjuna]).status() == 201
    expect not company.sees_open(first)

    history = company.get("/loans/{first}/handovers")
    expect history.int_at("items.size") == 4
    expect history.text_at("items.2.recorded_by") == "borrower"
    expect history.text_at("items.2.action") == "sent"
  })
}

test "only a loan's two sides record its handovers, of figures that the lender has" {
  with_server(() => {
    story = promised_story()
    expect story.company.receive(story.loans[1], [story.arjuna]).status() == 403
    expect story.friend.receive(story.loans[1], [story.arjuna]).status() == 404
    expect refusal(story.student.receive(story.loans[1], [story.arjuna])) == "not_with_lender"
    expect refusal(story.student.receive(story.loans[1], [story.bima])) == "wrong_figure"
    expect refusal(story.company.receive(story.loans[0], [story.bima])) == "wrong_stage"
  })
}

test "a figure that goes home is canceled in the onward loans that were promised it" {
  with_server(() => {
    story = promised_story()
    april = Offer { to: story.puppeteer.id, starts: 40, due: 50 }
    later = story.company.lend(story.set, april).int_at("id")
    expect story.puppeteer.receive(story.loans[0], story.set.figures).status() == 201
    expect story.company.receive(story.loans[0], [story.arjuna]).status() == 201

    expect story.student.stages(story.loans[1]) == ["canceled", "promised"]
    expect not story.friend.sees_open(story.loans[2])
    expect story.company.stages(later) == ["promised", "promised", "promised"]
  })
}

test "figures are only sent out during the loan, but a late receipt or return is recorded" {
  with_server(() => {
    story = promised_story()
    april = Offer { to: story.friend.id, starts: 40, due: 50 }
    later = story.company.lend(story.set, april).int_at("id")
    expect refusal(story.friend.receive(later, [story.bima])) == "not_started"

    go_to_day(24)  // That just leaves three days there and three back.
    expect story.company.send(story.loans[0], [story.semar]).status() == 201
    go_to_day(25)
    expect refusal(story.company.send(story.loans[0], [story.bima])) == "too_late_to_send"
    go_to_day(28)  // They should have left the puppeteer by now.
    expect story.puppeteer.receive(story.loans[0], [story.bima]).status() == 201

    go_to_day(40)
    expect refusal(story.friend.receive(later, [story.bima])) == "not_with_lender"
    expect story.company.receive(story.loans[0], [story.bima]).status() == 201
    expect story.friend.receive(later, [story.bima]).status() == 201
  })
}

test "a loan that's shorter than both journeys can be received, but not sent" {
  with_server(() => {
    short = promised_pair(starts: 1, due: 4, travel_days: 2)
    expect refusal(short.company.send(short.loan, [short.semar])) == "too_late_to_send"
    expect short.puppeteer.receive(short.loan, [short.semar]).status() == 201

    longer = promised_pair(starts: 1, due: 5, travel_days: 2)
    expect longer.company.send(longer.loan, [longer.semar]).status() == 201
  })
}

test "a handover's note has up to 2,000 bytes, and a figure that's named twice counts once" {
  with_server(() => {
    Pair { company, puppeteer, semar, loan, .. } = promised_pair()
    (path, note) = ("/loans/{loan}/handovers", "é".repeat(1000))
    for (text, status, stage) in [(note + "x", 400, "promised"), (note, 201, "borrowed")] {
      receipt = json.object().put("action", "received").put("figure_ids", [semar, semar])
      expect puppeteer.post(path, receipt.put("note", text).finish()).status() == status
      expect company.stages(loan)[1] == stage
    }

    history = company.get(path)
    expect history.int_at("items.size") == 1 and history.text_at("items.0.note") == note
    expect history.json_at("items.0.figure_ids") == "[{semar}]"
  })
}

test "one recalled figure stops a whole sending, in either order" {
  with_server(() => {
    Pair { company, arjuna, semar, loan, .. } = promised_pair(starts: 1, due: 61, travel_days: 2)
    company.recall(Show { date: 4, figures: [semar] })
    for figures in [[arjuna, semar], [semar, arjuna]] {
      expect refusal(company.send(loan, figures)) == "too_late_to_send"
      expect company.stages(loan) == ["promised", "promised"]
    }

    expect company.send(loan, [arjuna]).status() == 201
  })
}

test "a recall is found wherever its figure comes in the largest sending" {
  set_time_limit(120s)
  with_server(() => {
    (sari, joko) = (join("sari"), join("joko"))
    set = sari.add_set(List.filled(1000, "Buta"))
    loan = sari.lend(set, Offer { to: joko.id }).int_at("id")
    sari.recall(Show { date: 20, figures: set.figures })  // This one leaves time.
    for at in [0, 1, 500, 999] {
      id = sari.perform(Show { date: 4, figures: [set.figures[at]] }).int_at("id")
      expect sari.client.put("/performances/{id}/recall", "").status() == 204
      expect refusal(sari.send(loan, set.figures)) == "too_late_to_send"
      expect sari.client.delete("/performances/{id}").status() == 204
    }

    expect sari.send(loan, set.figures).status() == 201
  })
}

test "when a figure is returned and passed on at once, only one of those happens" {
  with_server(() => {
    story = promised_story()
    expect story.puppeteer.receive(story.loans[0], [story.arjuna]).status() == 201
    receivers = [story.company, story.student]
    statuses = simulate(only: [], () => {
      tasks.map_index(2, i => receivers[i].receive(story.loans[i], [story.arjuna]).status())
    })

    stages = story.loans.map(loan => story.company.stages(loan)[0])
    expect statuses == [201, 409] and stages == ["returned", "canceled", "canceled"]
      or statuses == [409, 201] and stages == ["borrowed", "borrowed", "promised"]
  })
}

test "whatever fails during a return, a retry records it exactly once" {
  set_time_limit(5m)
  with_server(() => {
    story = promised_story()
    expect story.puppeteer.receive(story.loans[0], [story.arjuna]).status() == 201
    company = story.company.with_key("arjuna is home")
    _ = simulate(() => company.receive(story.loans[0], [story.arjuna]))

    expect company.receive(story.loans[0], [story.arjuna]).status() == 201
    expect company.get("/loans/{story.loans[0]}/handovers").int_at("items.size") == 2
    expect story.loans.map(loan => company.stages(loan)[0]) == ["returned", "canceled", "canceled"]
  })
}

test "a borrower can turn a loan down, which ends its onward loans and frees its days" {
  with_server(() => {
    story = promised_story()
    expect story.company.cancel(story.loans[1]).status() == 403
    expect story.puppeteer.cancel(story.loans[0]).status() == 200
    expect story.company.get("/loans?is_open=true").int_at("items.size") == 0
    expect story.company.lend(story.set, Offer { to: story.friend.id }).status() == 201

    offer = Offer { to: story.friend.id, due: 20 }
    expect refusal(story.puppeteer.lend_onward(story.loans[0], offer)) == "no_figures"
  })
}

test "canceling never closes a loan that has a figure away" {
  with_server(() => {
    story = promised_story()
    loan = story.loans[0]
    expect story.company.send(loan, [story.bima]).status() == 201
    expect refusal(story.puppeteer.cancel(loan, [story.bima])) == "wrong_figure"
    expect story.puppeteer.cancel(loan).status() == 200
    expect story.company.stages(loan) == ["canceled", "canceled", "outbound"]
    expect story.company.sees_open(loan)
  })
}

test "a figure can come home even when its loan has no sendings left" {
  with_server(() => {
    story = lent_story()
    run_sql("""
      insert into handover (loan_id, recorded_by, action, figure_ids, note)
      select {story.loans[0]}, side, 'sent', array[{story.bima}], ''
      from generate_series(1, 2000), unnest(array['lender', 'borrower']) side
      """)
    expect refusal(story.puppeteer.send(story.loans[0], [story.bima])) == "over_quota"
    expect story.company.receive(story.loans[0], [story.bima]).status() == 201
  })
}

// Adds to a loan's history, without moving any figures.
fn add_entries(loan: Int, side: Str, action: Str, count: Int) {
  run_sql("""
    insert into handover (loan_id, recorded_by, action, figure_ids, note)
    select {loan}, {side}, {action}, array[1], '' from generate_series(1, {count})
    """)
}

test "a borrower may record 5,000 receipts in a loan, and its lender any number" {
  with_server(() => {
    Pair { company, puppeteer, arjuna, semar, loan, .. } =
      lent_pair(starts: 1, due: 60, travel_days: 2)
    company.recall(Show { date: 30, figures: [arjuna], lends_back: true })
    for side in ["lender", "borrower"] { add_entries(loan, side, "received", 4998) }
    expect company.receive(loan, [arjuna]).status() == 201
    expect puppeteer.receive(loan, [arjuna]).status() == 201

    expect company.receive(loan, [arjuna]).status() == 201
    expect refusal(puppeteer.receive(loan, [arjuna])) == "over_quota"
    expect company.stages(loan) == ["promised", "borrowed"]
    expect company.receive(loan, [semar]).status() == 201
  })
}

test "a borrower with no receipts left can still send, and take figures back from their own" {
  with_server(() => {
    story = lent_story()
    (company, puppeteer, student) = (story.company, story.puppeteer, story.student)
    (first, second) = (story.loans[0], story.loans[1])
    company.recall(Show { date: 15, figures: [story.semar], lends_back: true })
    add_entries(first, "borrower", "received", 4999)
    add_entries(second, "borrower", "sent", 2000)

    expect puppeteer.receive(second, [story.semar]).status() == 201
    expect student.receive(second, [story.semar]).status() == 201  // Neither count is this one's.
    expect puppeteer.receive(second, [story.semar]).status() == 201
    expect puppeteer.send(first, [story.semar]).status() == 201
    expect company.receive(first, [story.semar]).status() == 201

    // A figure that they can't sign for isn't stranded.
    expect company.send(first, [story.semar]).status() == 201
    expect refusal(puppeteer.receive(first, [story.semar])) == "over_quota"
    expect company.receive(first, [story.semar]).status() == 201
  })
}

test "of two receipts at once, only one takes the last of the quota" {
  with_server(() => {
    Pair { puppeteer, set, loan, .. } = promised_pair(starts: 1, due: 60, travel_days: 2)
    add_entries(loan, "borrower", "received", 4999)
    statuses = simulate(only: [], () => {
      tasks.map_index(2, i => puppeteer.receive(loan, [set.figures[i]]).status())
    })

    stages = puppeteer.stages(loan)
    expect statuses == [201, 409] and stages == ["borrowed", "promised"]
      or statuses == [409, 201] and stages == ["promised", "borrowed"]
  })
}

test "a borrower's receipt is accepted during a break, and after the loan is due" {
  with_server(() => {
    Pair { company, puppeteer, arjuna, semar, loan, .. } =
      promised_pair(starts: 1, due: 60, travel_days: 2)
    company.recall(Show { date: 30, figures: [arjuna], lends_back: true })
    go_to_day(30)
    expect puppeteer.receive(loan, [arjuna]).status() == 201
    go_to_day(61)
    expect puppeteer.receive(loan, [semar]).status() == 201
  })
}
