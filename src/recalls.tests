import json
import server/scenarios
import ./days { march }
import ./replies { dues_in, refusal }
import ./scene {
  Offer, Pair, Show, Story, go_to_day, lent_pair, lent_story, promised_story, unlent_story,
  with_server,
}

with scenarios

test "a recall gives each borrower their deadline, for just the figures that are needed" {
  with_server(() => {
    story = lent_story()
    (company, arjuna, semar) = (story.company, story.arjuna, story.semar)
    id = company.perform(Show { date: 20, figures: [arjuna] }).int_at("id")
    expect story.student.returns() == [([arjuna, semar], 25, none)]

    expect story.puppeteer.client.put("/performances/{id}/recall", "").status() == 404
    expect company.client.put("/performances/{id}/recall", "").status() == 204
    expect story.student.returns() == [([arjuna], 15, company.id), ([semar], 25, none)]
    expect story.friend.returns() == [([arjuna], 14, company.id)]

    moved = Show { date: 22, figures: [arjuna] }
    expect company.client.put("/performances/{id}", moved.body()).status() == 200
    expect story.friend.returns() == [([arjuna], 16, company.id)]

    expect story.puppeteer.client.delete("/performances/{id}/recall").status() == 404
    expect company.client.delete("/performances/{id}/recall").status() == 204
    expect story.friend.returns() == [([arjuna], 24, none)]
  })
}

test "the earliest recall counts, until its performance is over" {
  with_server(() => {
    story = lent_story()
    story.company.recall(Show { date: 20, figures: [story.arjuna] })
    story.student.recall(Show { date: 10, figures: [story.arjuna] })
    expect story.friend.returns() == [([story.arjuna], 9, story.student.id)]

    go_to_day(11)
    expect story.friend.returns() == [([story.arjuna], 14, story.company.id)]
  })
}

test "a later performance can set the earlier deadline, and a tie goes to the lender above" {
  with_server(() => {
    story = lent_story()
    story.student.recall(Show { date: 10, figures: [story.arjuna] })
    story.puppeteer.recall(Show { date: 12, figures: [story.arjuna] })
    expect story.friend.returns() == [([story.arjuna], 9, story.puppeteer.id)]

    story.company.recall(Show { date: 14, figures: [story.arjuna] })
    expect story.friend.returns() == [([story.arjuna], 8, story.company.id)]
  })
}

test "a recall spares loans that end in time, or start after its performance" {
  with_server(() => {
    story = lent_story()
    april = Offer { to: story.friend.id, figures: [story.arjuna], starts: 31, due: 50 }
    expect story.company.lend(story.set, april).status() == 201
    story.company.recall(Show { date: 30, figures: story.set.figures })
    expect dues_in(story.friend.get("/deadlines")).map(loan => loan.returns)
      == [[([story.arjuna], (24, 25, none), none)], [([story.arjuna], (48, 50, none), none)]]
  })
}

test "a recall flags the performances that it spoils, and rules out new ones" {
  with_server(() => {
    story = lent_story()
    (student, both) = (story.student, [story.arjuna, story.semar])
    id = student.perform(Show { date: 15, figures: both }).int_at("id")
    story.company.recall(Show { date: 20, figures: [story.semar] })

    expect student.get("/performances/{id}").json_at("problems")
      == "[\{\"figure_id\":{story.semar},\"reason\":\"recalled\"}]"
    expect refusal(student.perform(Show { date: 15, figures: both })) == "recalled"
    expect student.perform(Show { date: 14, figures: both }).status() == 201
    expect student.perform(Show { date: 15, figures: [story.arjuna] }).status() == 201
  })
}

test "a recalled figure isn't lent or sent further than it can come back from" {
  with_server(() => {
    story = promised_story()
    (puppeteer, first) = (story.puppeteer, story.loans[0])
    expect puppeteer.receive(first, story.set.figures).status() == 201
    story.company.recall(Show { date: 10, figures: [story.semar, story.bima] })

    offer = Offer { to: story.friend.id, figures: [story.bima], due: 7 }
    expect refusal(puppeteer.lend_onward(first, Offer { ..offer, due: 8 })) == "recalled"
    expect puppeteer.lend_onward(first, offer).status() == 201

    go_to_day(6)  // Semar would have had to leave the student yesterday.
    expect refusal(puppeteer.send(story.loans[1], [story.semar])) == "too_late_to_send"
    expect puppeteer.send(story.loans[1], [story.arjuna]).status() == 201
    expect puppeteer.send(first, [story.semar]).status() == 201
  })
}

test "no sending leaves a recalled figure too far away for its performance" {
  with_server(() => {
    story = promised_story()
    (company, puppeteer, both) = (story.company, story.puppeteer, [story.arjuna, story.semar])
    expect puppeteer.receive(story.loans[0], both).status() == 201

    // The student is two days from the puppeteer, who is three from the company.
    company.recall(Show { date: 8, figures: both })
    expect puppeteer.send(story.loans[1], [story.arjuna]).status() == 201
    go_to_day(2)
    expect refusal(puppeteer.send(story.loans[1], [story.semar])) == "too_late_to_send"
    expect company.get("/sets/{story.set.id}/plan?date={march(8)}").json_at("is_possible") == "true"
  })
}

test "a recall that has lapsed stays so under a new date, until it's made again" {
  with_server(() => {
    Pair { company, puppeteer, arjuna, semar, .. } = lent_pair(starts: 1, due: 91, travel_days: 2)
    show = Show { date: 6, figures: [arjuna] }
    festival = company.book(show)
    festival.recall()
    go_to_day(6)
    expect festival.get().json_at("is_recalling") == "true"

    go_to_day(7)
    expect festival.get().json_at("is_recalling") == "false"
    expect company.get("/performances").json_at("items.0.is_recalling") == "false"

    wedding = puppeteer.book(Show { ..show, date: 41 })
    moved = festival.put(Show { ..show, date: 31 })
    expect moved.json_at("is_recalling") == "false"
    expect wedding.reasons().is_empty()
    expect puppeteer.returns() == [([arjuna, semar], 89, none)]

    festival.recall()
    expect puppeteer.returns() == [([arjuna], 29, company.id), ([semar], 89, none)]
    expect wedding.reasons() == ["recalled"]
  })
}

test "a performance keeps its recall if it's changed before its figures are free" {
  with_server(() => {
    Pair { company, puppeteer, arjuna, semar, .. } = lent_pair(starts: 1, due: 91, travel_days: 2)
    show = Show { date: 6, travel_days: 2, figures: [arjuna] }
    festival = company.book(show)
    festival.recall()

    go_to_day(8)
    moved = festival.put(Show { ..show, date: 31 })
    expect moved.json_at("is_recalling") == "true"
    expect puppeteer.returns() == [([arjuna], 27, company.id), ([semar], 89, none)]
  })
}

test "deadlines are listed in order of their loans, 20 to a page" {
  with_server(() => {
    Story { company, puppeteer, set, arjuna, semar, .. } = unlent_story()
    season = Offer { to: puppeteer.id, figures: [semar], due: 60 }
    var loans: List<Int> = [company.lend(set, season).int_at("id")]
    for day in 1..=20 {
      one_day = Offer { ..copy season, figures: [arjuna], starts: day, due: day, travel_days: 0 }
      loans.push(company.lend(set, one_day).int_at("id"))
    }

    first = puppeteer.get("/deadlines")
    last = puppeteer.get("/deadlines?after={first.text_at("next")}")
    expect dues_in(first).map(owed => owed.loan_id) == loans[..20]
    expect dues_in(last).map(owed => owed.loan_id) == loans[20..]
    expect json.parse(last.body).at("next").opt_text() is none
  })
}
