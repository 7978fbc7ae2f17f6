// Figures that come home for one performance, and are lent back.
import json
import tasks
import server/scenarios { Reply }
import ./days { march }
import ./replies { Days, affected_in, links_in, problems_in, refusal }
import ./scene { Chest, Offer, Pair, Person, Show, go_to_day, join, lent_pair, with_server }

with scenarios

// A company has lent Arjuna and Semar to a puppeteer for days 1 to 90, with 2 travel days. It has
// booked Arjuna for a festival on day 30, so it needs him on day 29, and lends him back on day 32.
data Season {
  company: Person,
  puppeteer: Person,
  student: Person,
  set: Chest,
  arjuna: Int,
  semar: Int,
  loan: Int,
  festival: Text,  // Its path.
}

fn festival_of(arjuna: Int) -> Show {
  Show { date: 30, travel_days: 1, figures: [arjuna], lends_back: true }
}

fn Season.new() -> Season { Season.with_festival(festival_of, due: 90) }

// A shorter season, whose festival is at home on day 10. Its recall lapses on day 11.
fn Season.short(due: Int = 60, lends_back: Bool = true) -> Season {
  Season.with_festival(arjuna => Show { date: 10, figures: [arjuna], lends_back }, due)
}

fn Season.with_festival(show_of: fn(Int) -> Show, due: Int) -> Season {
  Pair { company, puppeteer, set, arjuna, semar, loan } = lent_pair(starts: 1, due, travel_days: 2)
  festival = book(company, show_of(arjuna))
  Season { company, puppeteer, student: join("student"), set, arjuna, semar, loan, festival }
}

// The student receives both figures, under a loan with 1 travel day.
fn Season.lend_to_student(self, due: Int = 80) -> Int {
  offer = Offer { to: @student.id, starts: 1, due, travel_days: 1 }
  onward = @puppeteer.lend_onward(@loan, offer).int_at("id")
  expect @student.receive(onward, @set.figures).status() == 201
  onward
}

fn Season.offer_arjuna(self, starts: Int, due: Int) -> Reply {
  offer = Offer { to: @student.id, figures: [@arjuna], starts, due, travel_days: 1 }
  @puppeteer.lend_onward(@loan, offer)
}

fn Season.show(self, date: Int, travel_days: Int = 0) -> Show {
  Show { date, travel_days, figures: [@arjuna] }
}

fn Season.plan(self) -> Reply { @company.get("{@festival}/plan") }

fn Season.recall(self) {
  expect @company.client.put("{@festival}/recall", "").status() == 204
}

// Returns the performance's path.
fn book(performer: Person, show: Show) -> Text {
  "/performances/{performer.perform(show).int_at("id")}"
}

// The borrower and the day of each performance that a plan would spoil.
fn spoiled_days(plan: Reply) -> List<(Int, Int)> {
  affected_in(plan).map(show => (show.borrower_id, show.date))
}

fn link_days(plan: Reply) -> List<Days> { links_in(plan).map(link => link.days) }

fn problems_of(performer: Person, path: Str) -> List<Text> {
  problems_in(performer.get(path)).map(((_, reason)) => reason)
}

test "a plan that lends back only affects the performances in each loan's break" {
  with_server(() => {
    season = Season()
    Season { company, puppeteer, student, set, arjuna, .. } = season
    _ = season.lend_to_student()
    for date in [26, 27, 33, 34] { _ = book(puppeteer, season.show(date)) }
    for date in [25, 26, 34, 35] { _ = book(student, season.show(date)) }

    plan = season.plan()
    expect plan.json_at("is_possible") == "true"
    expect link_days(plan) == [(27, 29, 34), (26, 27, 35)]
    expect spoiled_days(plan)
      == [(puppeteer.id, 27), (puppeteer.id, 33), (student.id, 26), (student.id, 34)]

    idea = "/sets/{set.id}/plan?date={march(30)}&travel_days=1&figure_id={arjuna}"
    expect company.get("{idea}&lends_back=true").body == plan.body

    plain = company.get(idea)
    expect link_days(plain) == [(27, 29, none), (26, 27, none)] and not plain.contains("resumes_on")
    expect spoiled_days(plain)
      == [27, 33, 34].map(date => (puppeteer.id, date))
        + [26, 34, 35].map(date => (student.id, date))
  })
}

test "a plan only gives a loan a break if the figures could come home again" {
  with_server(() => {
    season = Season()
    (due, resumes_on) = each((36, some(35)), (35, none))
    _ = season.lend_to_student(due)
    expect link_days(season.plan()) == [(27, 29, 34), (26, 27, resumes_on)]
  })
}

test "a plan leaves out a loan that starts once its lender has the figures again" {
  with_server(() => {
    season = Season()
    expect season.offer_arjuna(34, 40).status() == 201
    _ = book(season.student, season.show(34))
    expect link_days(season.plan()) == [(27, 29, 34)] and spoiled_days(season.plan()).is_empty()
  })
}

test "a recall that lends back only rules out the performances in each loan's break" {
  with_server(() => {
    season = Season()
    Season { puppeteer, student, semar, .. } = season
    _ = season.lend_to_student()
    puppeteers = [26, 27, 33, 34].map(date => book(puppeteer, season.show(date)))
    students = [25, 26, 34, 35].map(date => book(student, season.show(date)))
    season.recall()

    the_middle_two: List<List<Text>> = [[], ["recalled"], ["recalled"], []]
    expect puppeteers.map(path => problems_of(puppeteer, path)) == the_middle_two
    expect students.map(path => problems_of(student, path)) == the_middle_two
    expect student.perform(season.show(36, travel_days: 1)).status() == 201
    expect refusal(student.perform(season.show(36, travel_days: 2))) == "recalled"
    expect student.perform(Show { date: 30, figures: [semar] }).status() == 201
  })
}

test "a break is listed apart from the returns, and follows its performance" {
  with_server(() => {
    season = Season()
    Season { company, student, arjuna, semar, festival, .. } = season
    _ = season.lend_to_student()
    season.recall()
    expect student.returns() == [([arjuna, semar], 79, none)]
    expect student.breaks() == [([arjuna], (26, 27, 35), company.id)]

    moved = Show { ..festival_of(arjuna), date: 40 }
    expect company.client.put(festival, moved.body()).status() == 200
    expect student.breaks() == [([arjuna], (36, 37, 45), company.id)]

    expect company.client.put(festival, Show { ..moved, lends_back: false }.body()).status() == 200
    expect student.breaks().is_empty()
      and student.returns() == [([arjuna], 36, company.id), ([semar], 79, none)]
  })
}

test "a loan that's due too soon for a break ends as under a plain recall" {
  with_server(() => {
    season = Season()
    Season { company, student, arjuna, semar, .. } = season
    _ = season.lend_to_student(due: 35)
    season.recall()
    expect student.breaks().is_empty()
      and student.returns() == [([arjuna], 26, company.id), ([semar], 34, none)]

    company.recall(Show {
      date: 31,
      travel_days: 2,
      figures: [semar],
      lends_back: each(false, true),
    })

    expect student.returns() == [([arjuna, semar], 26, company.id)]
  })
}

test "a new loan is only refused if the recall would end it early" {
  with_server(() => {
    season = Season()
    Season { company, puppeteer, student, arjuna, .. } = season
    season.recall()
    for due in [28, 35] { expect refusal(season.offer_arjuna(1, due)) == "recalled" }
    for due in [27, 36] {
      made = season.offer_arjuna(1, due)
      expect made.status() == 201 and puppeteer.cancel(made.int_at("id")).status() == 200
    }

    in_the_break = season.offer_arjuna(33, 40).int_at("id")
    expect link_days(season.plan()) == [(27, 29, 34), (26, 27, 35)]
    expect student.breaks() == [([arjuna], (26, 27, 35), company.id)]
    expect puppeteer.cancel(in_the_break).status() == 200

    expect season.offer_arjuna(34, 40).status() == 201
    expect link_days(season.plan()) == [(27, 29, 34)]
    expect student.breaks().is_empty() and student.returns() == [([arjuna], 39, none)]
  })
}

test "a loan can be extended past a recall, if that's far enough for a break" {
  with_server(() => {
    season = Season()
    season.recall()
    (client, path) = (season.puppeteer.client, "/loans/{season.offer_arjuna(1, 27).int_at("id")}")
    expect refusal(client.patch(path, json.object().put("due_on", march(35)).finish()))
      == "recalled"
    expect client.patch(path, json.object().put("due_on", march(36)).finish()).status() == 200
  })
}

test "a borrower keeps the breaks of every lender above them" {
  with_server(() => {
    season = Season()
    Season { company, puppeteer, student, arjuna, .. } = season
    _ = season.lend_to_student()
    season.recall()
    puppeteer.recall(Show { ..season.show(50), lends_back: true })

    expect student.breaks()
      == [([arjuna], (26, 27, 35), company.id), ([arjuna], (49, 50, 52), puppeteer.id)]
    expect puppeteer.breaks() == [([arjuna], (27, 29, 34), company.id)]
    for date in [48, 52] { expect student.perform(season.show(date)).status() == 201 }
    for date in [49, 51] {
      expect refusal(student.perform(season.show(date))) == "recalled"
    }
  })
}

test "breaks with the same days and lender are listed as one, and the rest in order" {
  with_server(() => {
    season = Season()
    Season { company, puppeteer, student, arjuna, semar, .. } = season
    _ = season.lend_to_student()
    puppeteer.recall(Show { date: 30, travel_days: 3, figures: [semar], lends_back: true })
    puppeteer.recall(Show { date: 27, figures: [semar], lends_back: true })
    company.recall(Show { ..festival_of(arjuna), figures: [arjuna, semar] })
    season.recall()

    expect student.breaks() == [
      ([semar], (26, 27, 29), puppeteer.id),
      ([arjuna, semar], (26, 27, 35), company.id),
      ([semar], (26, 27, 35), puppeteer.id),
    ]
  })
}

test "a sending has to leave time to be back for a break" {
  with_server(() => {
    season = Season()
    onward = season.offer_arjuna(1, 80).int_at("id")
    season.recall()
    today = each(25, 26)
    go_to_day(today)
    sent = season.puppeteer.send(onward, [season.arjuna])
    if today == 25 {
      expect sent.status() == 201
    } else {
      expect refusal(sent) == "too_late_to_send"
    }
  })
}

test "a figure comes home for one night, and goes back down under the same loans" {
  with_server(() => {
    season = Season()
    Season { company, puppeteer, student, arjuna, semar, loan, .. } = season
    onward = season.lend_to_student()
    exam = book(student, season.show(35))
    season.recall()
    expect problems_of(student, exam).is_empty()

    go_to_day(27)
    expect puppeteer.receive(onward, [arjuna, semar]).json_at("figure_ids") == "[{arjuna},{semar}]"
    expect student.stages(onward) == ["promised", "returned"] and student.sees_open(onward)
    expect problems_of(student, exam).is_empty()

    go_to_day(29)
    expect company.receive(loan, [arjuna]).status() == 201
    expect [loan, onward].map(id => company.stages(id)[0]) == ["promised", "promised"]
    expect company.get("/figures/{arjuna}").int_at("holder_id") == company.id

    go_to_day(31)
    expect refusal(company.send(loan, [arjuna])) == "too_late_to_send"
    expect problems_of(student, exam).is_empty()
    go_to_day(32)
    expect company.send(loan, [arjuna]).status() == 201 and student.breaks().is_empty()

    go_to_day(34)
    expect puppeteer.receive(loan, [arjuna]).status() == 201
    expect puppeteer.send(onward, [arjuna]).status() == 201
    go_to_day(35)
    expect student.receive(onward, [arjuna]).status() == 201

    figure = json.parse(student.get("/figures/{arjuna}").body)
    expect figure.at("chain").items().map(link => link.at("loan_id").int()) == [loan, onward]
    expect problems_of(student, exam).is_empty()
  })
}

test "a receipt is final in a loan that's due too soon for a break" {
  with_server(() => {
    season = Season()
    (due, stage) = each((36, "promised"), (35, "returned"))
    onward = season.lend_to_student(due)
    season.recall()
    expect season.puppeteer.receive(onward, [season.arjuna]).status() == 201
    expect season.student.stages(onward)[0] == stage
  })
}

test "a receipt is final if another recall takes the figure for good before its break is over" {
  with_server(() => {
    season = Season()
    Season { company, puppeteer, student, arjuna, semar, .. } = season
    onward = season.lend_to_student()
    season.recall()
    (date, leave_by, stage) =
      each((60, 57, "promised"), (38, 35, "promised"), (37, 34, "returned"), (20, 17, "returned"))
    company.recall(season.show(date))
    expect student.returns() == [([arjuna], leave_by, company.id), ([semar], 79, none)]
    expect student.breaks() == [([arjuna], (26, 27, 35), company.id)]

    if each(false, true) { company.recall(Show { ..festival_of(arjuna), date: 70 }) }
    expect puppeteer.receive(onward, [arjuna]).status() == 201
    expect student.stages(onward)[0] == stage
  })
}

test "breaks end with their recall, and a figure that's promised again stays so" {
  with_server(() => {
    season = Season()
    Season { company, puppeteer, student, arjuna, loan, festival, .. } = season
    onward = season.lend_to_student()
    season.recall()
    expect puppeteer.receive(onward, [arjuna]).status() == 201

    ending = each(0..3)
    match ending {
      0 => expect company.client.delete("{festival}/recall").status() == 204
      1 => expect company.client.delete(festival).status() == 204
      else => go_to_day(32)
    }

    expect puppeteer.breaks().is_empty() and student.breaks().is_empty()
    expect student.stages(onward)[0] == "promised"
    expect student.perform(season.show(33)).status() == 201

    if ending == 2 { go_to_day(39) }  // Until then, a lapsed recall counts for a receipt.
    expect company.receive(loan, [arjuna]).status() == 201
    expect [loan, onward].map(id => company.stages(id)[0]) == ["returned", "canceled"]
  })
}

test "a figure that's promised again keeps its days, until either side cancels it" {
  with_server(() => {
    season = Season()
    Season { company, puppeteer, student, set, arjuna, loan, .. } = season
    season.recall()
    expect company.receive(loan, [arjuna]).status() == 201

    rival = Offer { to: student.id, figures: [arjuna], starts: 40, due: 50 }
    expect refusal(company.lend(set, rival)) == "already_promised"
    expect [company, puppeteer][each(0..2)].cancel(loan).status() == 200
    expect company.stages(loan) == ["canceled", "borrowed"]
    expect company.lend(set, rival).status() == 201
  })
}

test "when a recall is withdrawn as its figure is received, both loans keep it or neither does" {
  with_server(() => {
    season = Season()
    Season { company, arjuna, loan, festival, .. } = season
    onward = season.offer_arjuna(1, 80).int_at("id")
    season.recall()
    statuses = simulate(only: [], () => tasks.map_index(2, i => {
      if i == 0 { return company.receive(loan, [arjuna]).status() }
      company.client.delete("{festival}/recall").status()
    }))

    stages = [loan, onward].map(id => company.stages(id)[0])
    expect statuses == [201, 204]
    expect stages == ["promised", "promised"] or stages == ["returned", "canceled"]
  })
}

test "a receipt in the week after a recall lapses keeps the loan and its onward promises" {
  with_server(() => {
    season = Season.short()
    Season { company, puppeteer, student, arjuna, loan, festival, .. } = season
    onward = season.offer_arjuna(20, 50).int_at("id")
    (exam, wedding) = (book(student, season.show(30)), book(puppeteer, season.show(40)))
    season.recall()
    go_to_day(8)
    expect puppeteer.send(loan, [arjuna]).status() == 201

    today = each(11, 17, 18)
    go_to_day(today)
    expect company.get(festival).json_at("is_recalling") == "false"
    expect puppeteer.breaks().is_empty() and student.breaks().is_empty()
    expect problems_of(puppeteer, wedding) == if today == 18 { ["sent_home"] } else { [] }
    expect problems_of(student, exam).is_empty()

    expect company.receive(loan, [arjuna]).status() == 201
    stages = [loan, onward].map(id => company.stages(id)[0])
    if today == 18 {
      expect stages == ["returned", "canceled"]
    } else {
      expect stages == ["promised", "promised"]
      expect problems_of(puppeteer, wedding).is_empty() and problems_of(student, exam).is_empty()
      expect company.send(loan, [arjuna]).status() == 201
    }
  })
}

test "every lender on a chain may record their receipt after the recall has lapsed" {
  with_server(() => {
    season = Season.short()
    Season { company, puppeteer, arjuna, semar, loan, .. } = season
    onward = season.lend_to_student(due: 50)
    season.recall()
    go_to_day(11)
    expect puppeteer.receive(onward, [arjuna, semar]).status() == 201
    expect company.receive(loan, [arjuna, semar]).status() == 201
    for id in [loan, onward] { expect company.stages(id) == ["promised", "returned"] }
    expect company.get("/figures/{arjuna}").int_at("holder_id") == company.id
  })
}

test "a late receipt is final once there's no time for the figure to go down again" {
  with_server(() => {
    // Either way, Arjuna has to leave for good by day 14.
    is_recalled_for_good = each(false, true)
    season = Season.short(due: if is_recalled_for_good { 60 } else { 16 })
    if is_recalled_for_good { season.company.recall(season.show(16)) }
    season.recall()

    (today, stage) = each((12, "promised"), (13, "returned"))
    go_to_day(today)
    expect season.company.receive(season.loan, [season.arjuna]).status() == 201
    expect season.company.stages(season.loan)[0] == stage
  })
}

test "a late receipt is final if the recall was withdrawn, deleted or moved, or never lent back" {
  with_server(() => {
    change = each(0..4)
    season = Season.short(lends_back: change < 3)
    Season { company, arjuna, loan, festival, .. } = season
    season.recall()
    go_to_day(11)
    moved = Show { ..season.show(30), lends_back: true }
    match change {
      0 => expect company.client.delete("{festival}/recall").status() == 204
      1 => expect company.client.delete(festival).status() == 204
      2 => expect company.client.put(festival, moved.body()).status() == 200
      else => {}
    }

    expect company.receive(loan, [arjuna]).status() == 201
    expect company.stages(loan)[0] == "returned"
  })
}

test "a recall that would have ended the loan doesn't make a receipt final once it has lapsed" {
  with_server(() => {
    season = Season.short()
    Season { company, puppeteer, student, arjuna, .. } = season
    onward = season.lend_to_student(due: 19)
    season.recall()
    company.recall(Show { ..season.show(12, travel_days: 3), lends_back: each(false, true) })
    expect student.returns()[0] == ([arjuna], 6, company.id)

    go_to_day(16)
    expect puppeteer.receive(onward, [arjuna]).status() == 201
    expect student.stages(onward)[0] == "promised"
  })
}

test "a figure that's sent home for good can't be performed with, until it's received back" {
  with_server(() => {
    season = Season.short()
    Season { puppeteer, arjuna, semar, loan, .. } = season
    wedding = book(puppeteer, Show { date: 20, figures: [arjuna, semar] })
    expect puppeteer.send(loan, [arjuna]).status() == 201

    plan = puppeteer.get("{wedding}/plan")
    for reply in [puppeteer.get(wedding), plan] {
      expect problems_in(reply) == [(arjuna, "sent_home")]
    }

    expect plan.json_at("is_possible") == "false"
    expect refusal(puppeteer.perform(season.show(2))) == "sent_home"
    expect refusal(puppeteer.perform(season.show(59))) == "loan_ends_too_soon"

    expect puppeteer.receive(loan, [arjuna]).status() == 201
    expect problems_of(puppeteer, wedding).is_empty()
  })
}

test "a figure that's sent home under a recall has just the problem that the recall gives" {
  with_server(() => {
    lends_back = each(true, false)
    season = Season.short(lends_back: lends_back)
    wedding = book(season.puppeteer, season.show(20))
    season.recall()

    problems: List<Text> = if lends_back { [] } else { ["recalled"] }
    expect problems_of(season.puppeteer, wedding) == problems
    expect season.puppeteer.send(season.loan, [season.arjuna]).status() == 201
    expect problems_of(season.puppeteer, wedding) == problems
  })
}

test "a booking is only refused as sent_home if none of its figures has another problem" {
  with_server(() => {
    Season { company, puppeteer, arjuna, semar, loan, .. } = Season.short()
    company.recall(Show { date: 10, figures: [semar] })
    expect puppeteer.send(loan, [arjuna]).status() == 201
    expect refusal(puppeteer.perform(Show { date: 5, figures: [arjuna, semar] })) == "sent_home"
    expect refusal(puppeteer.perform(Show { date: 20, figures: [arjuna, semar] })) == "recalled"
  })
}

test "sending a figure home leaves other loans' performances, and the lender's plan, as they were" {
  with_server(() => {
    season = Season.short()
    Season { company, puppeteer, student, set, arjuna, loan, festival, .. } = season
    expect season.offer_arjuna(20, 50).status() == 201
    expect company.lend(set, Offer { to: puppeteer.id, starts: 61, due: 90 }).status() == 201
    (exam, next_season) = (book(student, season.show(30)), book(puppeteer, season.show(70)))
    _ = book(puppeteer, season.show(10))
    expect puppeteer.send(loan, [arjuna]).status() == 201

    expect problems_of(student, exam).is_empty() and problems_of(puppeteer, next_season).is_empty()
    expect spoiled_days(season.plan()) == [(puppeteer.id, 10)]
    expect company.get("{festival}/clashes").int_at("items.size") == 1
  })
}

test "renaming a performance leaves its break as it was" {
  with_server(() => {
    season = Season.short()
    Season { company, puppeteer, arjuna, festival, .. } = season
    wedding = book(puppeteer, season.show(40))
    season.recall()

    renamed = Show { ..season.show(10), title: "Gala" }
    reply = company.client.put(festival, renamed.body())
    expect reply.json_at("lends_back") == "true" and reply.json_at("is_recalling") == "true"
    expect puppeteer.breaks() == [([arjuna], (8, 10, 13), company.id)]
    expect problems_of(puppeteer, wedding).is_empty()

    expect company.client.put(festival, Show { ..renamed, lends_back: false }.body()).status()
      == 200
    expect problems_of(puppeteer, wedding) == ["recalled"]
    expect company.client.put(festival, renamed.body()).json_at("lends_back") == "false"
  })
}
