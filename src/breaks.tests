// Figures that come home for one performance, and are lent back.
import json
import tasks
import server/scenarios { Reply }
import ./days { march }
import ./replies { Days, affected_in, links_in, refusal }
import ./scene { Booking, Offer, Pair, Show, go_to_day, lent_pair, with_server }

with scenarios

// The pair's loan runs to day 90. The company needs Arjuna on day 29, and lends him back on day 32.
fn season_with_festival() -> (Pair, Booking) {
  pair = lent_pair(due: 90)
  (pair, pair.book_festival(30, travel_days: 1))
}

// The borrower and the day of each performance that a plan would spoil.
fn spoiled_days(plan: Reply) -> List<(Int, Int)> {
  affected_in(plan).map(show => (show.borrower_id, show.date))
}

fn link_days(plan: Reply) -> List<Days> { links_in(plan).map(link => link.days) }

test "a plan that lends back only affects the performances in each loan's break" {
  with_server(() => {
    (pair, festival) = season_with_festival()
    Pair { company, puppeteer, student, set, arjuna, .. } = pair
    _ = pair.lend_to_student(due: 80)
    for date in [26, 27, 33, 34] { _ = puppeteer.book(pair.show(date)) }
    for date in [25, 26, 34, 35] { _ = student.book(pair.show(date)) }

    plan = festival.plan()
    expect plan.json_at("is_possible") == "true"
    expect link_days(plan) == [(27, 29, 34), (26, 27, 35)]
    expect spoiled_days(plan)
      == [(puppeteer.id, 27), (puppeteer.id, 33), (student.id, 26), (student.id, 34)]

    idea = "/sets/{set.id}/plan?date={march(30)}&travel_days=1&figure_id={arjuna}"
    expect company.get("{idea}&lends_back=true").body == plan.body

    plain = company.get(idea)
    expect link_days(plain) == [(27, 29, none), (26, 27, none)] and not plain.contains("resumes_on")
    expect spoiled_days(plain)
      == [27, 33, 34].map(date => (puppeteer.id, date))
        + [26, 34, 35].map(date => (student.id, date))
  })
}

test "a plan only gives a loan a break if the figures could come home again" {
  with_server(() => {
    (pair, festival) = season_with_festival()
    (due, resumes_on) = each((36, some(35)), (35, none))
    _ = pair.lend_to_student(due)
    expect link_days(festival.plan()) == [(27, 29, 34), (26, 27, resumes_on)]
  })
}

test "a plan leaves out a loan that starts once its lender has the figures again" {
  with_server(() => {
    (pair, festival) = season_with_festival()
    expect pair.offer_arjuna(34, 40).status() == 201
    _ = pair.student.book(pair.show(34))
    expect link_days(festival.plan()) == [(27, 29, 34)] and spoiled_days(festival.plan()).is_empty()
  })
}

test "a plan that lends back takes no account of another recall" {
  with_server(() => {
    pair = lent_pair()
    wedding = pair.puppeteer.book(pair.show(40))
    pair.company.recall(pair.show(10))
    expect wedding.reasons() == ["recalled"]

    plan = pair.company.get("/sets/{pair.set.id}/plan?date={march(30)}&lends_back=true")
    expect link_days(plan) == [(28, 30, 33)] and affected_in(plan).is_empty()
  })
}

test "a recall that lends back only rules out the performances in each loan's break" {
  with_server(() => {
    (pair, festival) = season_with_festival()
    Pair { puppeteer, student, semar, .. } = pair
    _ = pair.lend_to_student(due: 80)
    puppeteers = [26, 27, 33, 34].map(date => puppeteer.book(pair.show(date)))
    students = [25, 26, 34, 35].map(date => student.book(pair.show(date)))
    festival.recall()

    the_middle_two: List<List<Text>> = [[], ["recalled"], ["recalled"], []]
    expect puppeteers.map(booking => booking.reasons()) == the_middle_two
    expect students.map(booking => booking.reasons()) == the_middle_two
    expect student.perform(pair.show(36, travel_days: 1)).status() == 201
    expect refusal(student.perform(pair.show(36, travel_days: 2))) == "recalled"
    expect student.perform(Show { date: 30, figures: [semar] }).status() == 201
  })
}

test "a break is listed apart from the returns, and follows its performance" {
  with_server(() => {
    (pair, festival) = season_with_festival()
    Pair { company, student, arjuna, semar, .. } = pair
    _ = pair.lend_to_student(due: 80)
    festival.recall()
    expect student.returns() == [([arjuna, semar], 79, none)]
    expect student.breaks() == [([arjuna], (26, 27, 35), company.id)]

    moved = Show { ..pair.show(40, travel_days: 1), lends_back: true }
    expect festival.put(moved).status() == 200
    expect student.breaks() == [([arjuna], (36, 37, 45), company.id)]

    expect festival.put(Show { ..moved, lends_back: false }).status() == 200
    expect student.breaks().is_empty()
      and student.returns() == [([arjuna], 36, company.id), ([semar], 79, none)]
  })
}

test "a loan that's due too soon for a break ends as under a plain recall" {
  with_server(() => {
    (pair, festival) = season_with_festival()
    Pair { company, student, arjuna, semar, .. } = pair
    _ = pair.lend_to_student(due: 35)
    festival.recall()
    expect student.breaks().is_empty()
      and student.returns() == [([arjuna], 26, company.id), ([semar], 34, none)]

    company.recall(Show {
      date: 31,
      travel_days: 2,
      figures: [semar],
      lends_back: each(false, true),
    })

    expect student.returns() == [([arjuna, semar], 26, company.id)]
  })
}

test "a new loan is only refused if the recall would end it early" {
  with_server(() => {
    (pair, festival) = season_with_festival()
    Pair { company, puppeteer, student, arjuna, .. } = pair
    festival.recall()
    for due in [28, 35] { expect refusal(pair.offer_arjuna(1, due)) == "recalled" }
    for due in [27, 36] {
      made = pair.offer_arjuna(1, due)
      expect made.status() == 201 and puppeteer.cancel(made.int_at("id")).status() == 200
    }

    in_the_break = pair.offer_arjuna(33, 40).int_at("id")
    expect link_days(festival.plan()) == [(27, 29, 34), (26, 27, 35)]
    expect student.breaks() == [([arjuna], (26, 27, 35), company.id)]
    expect puppeteer.cancel(in_the_break).status() == 200

    expect pair.offer_arjuna(34, 40).status() == 201
    expect link_days(festival.plan()) == [(27, 29, 34)]
    expect student.breaks().is_empty() and student.returns() == [([arjuna], 39, none)]
  })
}

test "a loan can be extended past a recall, if that's far enough for a break" {
  with_server(() => {
    (pair, festival) = season_with_festival()
    festival.recall()
    (client, path) = (pair.puppeteer.client, "/loans/{pair.offer_arjuna(1, 27).int_at("id")}")
    expect refusal(client.patch(path, json.object().put("due_on", march(35)).finish()))
      == "recalled"
    expect client.patch(path, json.object().put("due_on", march(36)).finish()).status() == 200
  })
}

test "a borrower keeps the breaks of every lender above them" {
  with_server(() => {
    (pair, festival) = season_with_festival()
    Pair { company, puppeteer, student, arjuna, .. } = pair
    _ = pair.lend_to_student(due: 80)
    festival.recall()
    puppeteer.recall(Show { ..pair.show(50), lends_back: true })

    expect student.breaks()
      == [([arjuna], (26, 27, 35), company.id), ([arjuna], (49, 50, 52), puppeteer.id)]
    expect puppeteer.breaks() == [([arjuna], (27, 29, 34), company.id)]
    for date in [48, 52] { expect student.perform(pair.show(date)).status() == 201 }
    for date in [49, 51] {
      expect refusal(student.perform(pair.show(date))) == "recalled"
    }
  })
}

test "breaks with the same days and lender are listed as one, and the rest in order" {
  with_server(() => {
    (pair, festival) = season_with_festival()
    Pair { company, puppeteer, student, arjuna, semar, .. } = pair
    _ = pair.lend_to_student(due: 80)
    puppeteer.recall(Show { date: 30, travel_days: 3, figures: [semar], lends_back: true })
    puppeteer.recall(Show { date: 27, figures: [semar], lends_back: true })
    company.recall(Show { date: 30, travel_days: 1, figures: [arjuna, semar], lends_back: true })
    festival.recall()

    expect student.breaks() == [
      ([semar], (26, 27, 29), puppeteer.id),
      ([arjuna, semar], (26, 27, 35), company.id),
      ([semar], (26, 27, 35), puppeteer.id),
    ]
  })
}

test "a sending has to leave time to be back for a break" {
  with_server(() => {
    (pair, festival) = season_with_festival()
    onward = pair.offer_arjuna(1, 80).int_at("id")
    festival.recall()
    today = each(25, 26)
    go_to_day(today)
    sent = pair.puppeteer.send(onward, [pair.arjuna])
    if today == 25 {
      expect sent.status() == 201
    } else {
      expect refusal(sent) == "too_late_to_send"
    }
  })
}

test "a figure comes home for one night, and goes back down under the same loans" {
  with_server(() => {
    (pair, festival) = season_with_festival()
    Pair { company, puppeteer, student, arjuna, semar, loan, .. } = pair
    onward = pair.lend_to_student(due: 80)
    exam = student.book(pair.show(35))
    festival.recall()
    expect exam.reasons().is_empty()

    go_to_day(27)
    expect puppeteer.receive(onward, [arjuna, semar]).json_at("figure_ids") == "[{arjuna},{semar}]"
    expect student.stages(onward) == ["promised", "returned"] and student.sees_open(onward)
    expect exam.reasons().is_empty()

    go_to_day(29)
    expect company.receive(loan, [arjuna]).status() == 201
    expect [loan, onward].map(id => company.stages(id)[0]) == ["promised", "promised"]
    expect company.get("/figures/{arjuna}").int_at("holder_id") == company.id

    go_to_day(31)
    expect refusal(company.send(loan, [arjuna])) == "too_late_to_send"
    expect exam.reasons().is_empty()
    go_to_day(32)
    expect company.send(loan, [arjuna]).status() == 201 and student.breaks().is_empty()

    go_to_day(34)
    expect puppeteer.receive(loan, [arjuna]).status() == 201
    expect puppeteer.send(onward, [arjuna]).status() == 201
    go_to_day(35)
    expect student.receive(onward, [arjuna]).status() == 201

    figure = json.parse(student.get("/figures/{arjuna}").body)
    expect figure.at("chain").items().map(link => link.at("loan_id").int()) == [loan, onward]
    expect exam.reasons().is_empty()
  })
}

test "a receipt is final in a loan that's due too soon for a break" {
  with_server(() => {
    (pair, festival) = season_with_festival()
    (due, stage) = each((36, "promised"), (35, "returned"))
    onward = pair.lend_to_student(due)
    festival.recall()
    expect pair.puppeteer.receive(onward, [pair.arjuna]).status() == 201
    expect pair.student.stages(onward)[0] == stage
  })
}

test "a receipt is final if another recall takes the figure for good before its break is over" {
  with_server(() => {
    (pair, festival) = season_with_festival()
    Pair { company, puppeteer, student, arjuna, semar, .. } = pair
    onward = pair.lend_to_student(due: 80)
    festival.recall()
    (date, leave_by, stage) =
      each((60, 57, "promised"), (38, 35, "promised"), (37, 34, "returned"), (20, 17, "returned"))
    company.recall(pair.show(date))
    expect student.returns() == [([arjuna], leave_by, company.id), ([semar], 79, none)]
    expect student.breaks() == [([arjuna], (26, 27, 35), company.id)]

    if each(false, true) { pair.book_festival(70, travel_days: 1).recall() }
    expect puppeteer.receive(onward, [arjuna]).status() == 201
    expect student.stages(onward)[0] == stage
  })
}

test "breaks end with their recall, and a figure that's promised again stays so" {
  with_server(() => {
    (pair, festival) = season_with_festival()
    Pair { company, puppeteer, student, arjuna, loan, .. } = pair
    onward = pair.lend_to_student(due: 80)
    festival.recall()
    expect puppeteer.receive(onward, [arjuna]).status() == 201

    ending = each(0..3)
    match ending {
      0 => festival.withdraw()
      1 => festival.delete()
      else => go_to_day(32)
    }

    expect puppeteer.breaks().is_empty() and student.breaks().is_empty()
    expect student.stages(onward)[0] == "promised"
    expect student.perform(pair.show(33)).status() == 201

    if ending == 2 { go_to_day(39) }  // Until then, a lapsed recall counts for a receipt.
    expect company.receive(loan, [arjuna]).status() == 201
    expect [loan, onward].map(id => company.stages(id)[0]) == ["returned", "canceled"]
  })
}

test "a figure that's promised again keeps its days, until either side cancels it" {
  with_server(() => {
    (pair, festival) = season_with_festival()
    Pair { company, puppeteer, student, set, arjuna, loan, .. } = pair
    festival.recall()
    expect company.receive(loan, [arjuna]).status() == 201

    rival = Offer { to: student.id, figures: [arjuna], starts: 40, due: 50 }
    expect refusal(company.lend(set, rival)) == "already_promised"
    expect [company, puppeteer][each(0..2)].cancel(loan).status() == 200
    expect company.stages(loan) == ["canceled", "borrowed"]
    expect company.lend(set, rival).status() == 201
  })
}

test "when a recall is withdrawn as its figure is received, both loans keep it or neither does" {
  with_server(() => {
    (pair, festival) = season_with_festival()
    Pair { company, arjuna, loan, .. } = pair
    onward = pair.offer_arjuna(1, 80).int_at("id")
    festival.recall()
    statuses = simulate(only: [], () => tasks.map_index(2, i => {
      if i == 0 { return company.receive(loan, [arjuna]).status() }
      company.client.delete("{festival.path()}/recall").status()
    }))

    stages = [loan, onward].map(id => company.stages(id)[0])
    expect statuses == [201, 204]
    expect stages == ["promised", "promised"] or stages == ["returned", "canceled"]
  })
}

test "renaming a performance leaves its break as it was" {
  with_server(() => {
    pair = lent_pair()
    festival = pair.book_festival(10)
    Pair { company, puppeteer, arjuna, .. } = pair
    wedding = puppeteer.book(pair.show(40))
    festival.recall()

    renamed = Show { ..pair.show(10), title: "Gala" }
    reply = festival.put(renamed)
    expect reply.json_at("lends_back") == "true" and reply.json_at("is_recalling") == "true"
    expect puppeteer.breaks() == [([arjuna], (8, 10, 13), company.id)]
    expect wedding.reasons().is_empty()

    expect festival.put(Show { ..renamed, lends_back: false }).status() == 200
    expect wedding.reasons() == ["recalled"]
    expect festival.put(renamed).json_at("lends_back") == "false"
  })
}
