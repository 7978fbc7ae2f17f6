// Figures that come home for one performance, and are lent back. These scenes start on day 0.
import json
import server/scenarios { Reply, day, move_clock }
import ./days { Day, march }
import ./scene { Chest, Offer, Pair, Person, Show, join, lent_pair, with_server }

with scenarios

// A company has lent Arjuna and Semar to a puppeteer for days 0 to 90, with 2 travel days. It has
// booked Arjuna for a festival on day 30, so it needs him on day 29, and lends him back on day 32.
data Season {
  company: Person,
  puppeteer: Person,
  student: Person,
  set: Chest,
  arjuna: Int,
  semar: Int,
  loan: Int,
  festival: Text,  // Its path.
}

fn festival_of(arjuna: Int) -> Show {
  Show { date: 30, travel_days: 1, figures: [arjuna], lends_back: true }
}

fn Season.new() -> Season {
  move_clock(day * -1)
  Pair { company, puppeteer, set, arjuna, semar, loan } =
    lent_pair(starts: 0, due: 90, travel_days: 2)
  festival = book(company, festival_of(arjuna))
  Season { company, puppeteer, student: join("student"), set, arjuna, semar, loan, festival }
}

// The student receives both figures, under a loan with 1 travel day.
fn Season.lend_to_student(self, due: Int = 80) -> Int {
  offer = Offer { to: @student.id, starts: 0, due, travel_days: 1 }
  onward = @puppeteer.lend_onward(@loan, offer).int_at("id")
  expect @student.receive(onward, @set.figures).status() == 201
  onward
}

fn Season.offer_arjuna(self, starts: Int, due: Int) -> Reply {
  offer = Offer { to: @student.id, figures: [@arjuna], starts, due, travel_days: 1 }
  @puppeteer.lend_onward(@loan, offer)
}

fn Season.show(self, date: Int, travel_days: Int = 0) -> Show {
  Show { date, travel_days, figures: [@arjuna] }
}

fn Season.plan(self) -> Reply { @company.get("{@festival}/plan") }

// Returns the performance's path.
fn book(performer: Person, show: Show) -> Text {
  "/performances/{performer.perform(show).int_at("id")}"
}

fn day_at(item: json.Node, name: Str) -> Int {
  item.at(name).decode<Day>().number - march(0).number
}

// A link's or a break's `leave_by`, `back_by` and `resumes_on`.
type Days = (Int, Int, Int?)

fn days_of(item: json.Node) -> Days {
  resumes_on = item.at("resumes_on").opt_text().map(_ => day_at(item, "resumes_on"))
  (day_at(item.at("deadline"), "leave_by"), day_at(item.at("deadline"), "back_by"), resumes_on)
}

fn links_in(reply: Reply) -> List<Days> {
  plan = json.parse(reply.body)
  plan.at("links").items().map(link => days_of(link))
}

// The borrower and the day of each performance that a plan would spoil.
fn affected_in(reply: Reply) -> List<(Int, Int)> {
  plan = json.parse(reply.body)
  plan.at("affected_performances")
    .items()
    .map(show => (show.at("borrower_id").int(), day_at(show, "date")))
}

test "a plan that lends back only affects the performances in each loan's break" {
  with_server(() => {
    season = Season()
    Season { company, puppeteer, student, set, arjuna, .. } = season
    _ = season.lend_to_student()
    for date in [26, 27, 33, 34] { _ = book(puppeteer, season.show(date)) }
    for date in [25, 26, 34, 35] { _ = book(student, season.show(date)) }

    plan = season.plan()
    expect plan.json_at("is_possible") == "true"
    expect links_in(plan) == [(27, 29, 34), (26, 27, 35)]
    expect affected_in(plan)
      == [(puppeteer.id, 27), (puppeteer.id, 33), (student.id, 26), (student.id, 34)]

    idea = "/sets/{set.id}/plan?date={march(30)}&travel_days=1&figure_id={arjuna}"
    expect company.get("{idea}&lends_back=true").body == plan.body

    plain = company.get(idea)
    expect links_in(plain) == [(27, 29, none), (26, 27, none)] and not plain.contains("resumes_on")
    expect affected_in(plain)
      == [27, 33, 34].map(date => (puppeteer.id, date))
        + [26, 34, 35].map(date => (student.id, date))
  })
}

test "a plan only gives a loan a break if the figures could come home again" {
  with_server(() => {
    season = Season()
    (due, resumes_on) = each((36, some(35)), (35, none))
    _ = season.lend_to_student(due)
    expect links_in(season.plan()) == [(27, 29, 34), (26, 27, resumes_on)]
  })
}

test "a plan leaves out a loan that starts once its lender has the figures again" {
  with_server(() => {
    season = Season()
    expect season.offer_arjuna(34, 40).status() == 201
    _ = book(season.student, season.show(34))
    expect links_in(season.plan()) == [(27, 29, 34)] and affected_in(season.plan()).is_empty()
  })
}
