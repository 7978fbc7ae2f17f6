// Figures that are double booked.
import json
import tasks
import server/scenarios { Reply }
import ./days { march }
import ./replies { clashes_in, ids_in }
import ./scene { Chest, Offer, Person, Show, go_to_day, join, promised_story, with_server }

with scenarios

data Company { person: Person, set: Chest, arjuna: Int, semar: Int, bima: Int }

fn Company.new() -> Company {
  person = join("company")
  set = person.add_set(["Arjuna", "Semar", "Bima"])
  Company { person, set, arjuna: set.figures[0], semar: set.figures[1], bima: set.figures[2] }
}

// Lends Arjuna and Semar for days 1 to 60, with 2 travel days. Returns the loan.
fn Company.lend_to(self, borrower: Person) -> Int {
  figures = [@arjuna, @semar]
  loan = @person.lend(@set, Offer { to: borrower.id, figures, due: 60 }).int_at("id")
  expect borrower.receive(loan, figures).status() == 201
  loan
}

fn Person.book(self, figures: [Int], date: Int, travel_days: Int = 0) -> Int {
  reply = @perform(Show { date, travel_days, figures })
  expect reply.status() == 201 and reply.int_at("problems.size") == 0
  reply.int_at("id")
}

fn Person.rebook(self, id: Int, figures: [Int], date: Int, travel_days: Int = 0) {
  body = Show { date, travel_days, figures }.body()
  expect @client.put("/performances/{id}", body).status() == 200
}

// Each clash's `id`, `figure_ids` and `first_night`.
fn Person.clashes(self, id: Int) -> List<(Int, List<Int>, Int)> {
  listed = clashes_in(@get("/performances/{id}/clashes"))
  listed.map(clash => (clash.id, clash.figure_ids, clash.first_night))
}

// Each of the two lists just the other.
fn Person.expect_clash(self, one: Int, other: Int, figures: List<Int>, night: Int) {
  expect @clashes(one) == [(other, figures, night)] and @clashes(other) == [(one, figures, night)]
}

test "a clash needs both a figure and a night in common" {
  with_server(() => {
    Company { person, arjuna, semar, bima, .. } = Company()
    first = person.book([arjuna, semar], 10, travel_days: 2)
    second = person.book([semar, bima], 12)
    others = [person.book([arjuna], 13), person.book([bima], 10)]
    person.expect_clash(first, second, [semar], night: 12)
    for id in others { expect person.clashes(id).is_empty() }

    expect person.get("/performances/{second}/clashes").json_at("items.0")
      == json.object()
        .put("id", first)
        .put("member_id", person.id)
        .put("title", "Dewa Ruci")
        .put("date", march(10))
        .put("figure_ids", [semar])
        .put("first_night", march(12))
        .finish()
  })
}

test "clashes are listed by date and then id, a page at a time" {
  with_server(() => {
    Company { person, arjuna, semar, .. } = Company()
    first = person.book([arjuna], 20, travel_days: 3)
    ids = [(22, 0), (18, 0), (22, 0), (15, 2), (16, 0)].map(
      ((date, travel_days)) => person.book([arjuna], date, travel_days)
    )
    expect person.clashes(first) == [
      (ids[3], [arjuna], 17),
      (ids[1], [arjuna], 18),
      (ids[0], [arjuna], 22),
      (ids[2], [arjuna], 22),
    ]

    _ = person.book([semar], 19)  // It takes up no room on a page.
    path = "/performances/{first}/clashes?limit=3"
    page = person.get(path)
    expect ids_in(page, "items") == [ids[3], ids[1], ids[0]]
    last = person.get("{path}&after={page.text_at("next")}")
    expect ids_in(last, "items") == [ids[2]] and json.parse(last.body).at("next").opt_text() is none
  })
}

test "clashes follow every change at once" {
  with_server(() => {
    Company { person, arjuna, semar, bima, .. } = Company()
    (first, second) = (person.book([arjuna], 10), person.book([arjuna], 10))
    person.expect_clash(first, second, [arjuna], night: 10)
    person.rebook(second, [arjuna], 11)
    for id in [first, second] { expect person.clashes(id).is_empty() }
    person.rebook(second, [arjuna], 11, travel_days: 1)
    person.expect_clash(first, second, [arjuna], night: 10)

    for id in [first, second] { person.rebook(id, [bima, arjuna, semar], 10) }
    expect person.clashes(first) == [(second, [arjuna, semar, bima], 10)]

    expect person.client.delete("/performances/{second}").status() == 204
    expect person.clashes(first).is_empty()
    expect person.get("/performances/{second}/clashes").status() == 404
  })
}

test "only nights from today on count, even once a performance's date has passed" {
  with_server(() => {
    Company { person, arjuna, .. } = Company()
    ids = [9, 10].map(date => person.book([arjuna], date, travel_days: 2))
    for (today, night) in [(1, 8), (11, 11)] {
      go_to_day(today)
      person.expect_clash(ids[0], ids[1], [arjuna], night)
    }

    go_to_day(12)
    for id in ids { expect person.clashes(id).is_empty() }
  })
}

test "a borrower's own clashes are listed, even once their loan is gone, and only to them" {
  with_server(() => {
    (company, puppeteer) = (Company(), join("puppeteer"))
    (loan, arjuna) = (company.lend_to(puppeteer), company.arjuna)
    ids = [puppeteer.book([arjuna], 20), puppeteer.book([arjuna], 20)]
    puppeteer.expect_clash(ids[0], ids[1], [arjuna], night: 20)
    for other in [join("stranger"), company.person] {
      for id in ids {
        expect other.get("/performances/{id}/clashes").status() == 404
      }
    }

    expect company.person.receive(loan, [arjuna]).status() == 201
    puppeteer.expect_clash(ids[0], ids[1], [arjuna], night: 20)
  })
}

test "two bookings at once are both accepted, and each lists the other" {
  with_server(() => {
    Company { person, arjuna, .. } = Company()
    ids = simulate(only: [], () => tasks.map_index(2, _ => person.book([arjuna], 10)))
    person.expect_clash(ids[0], ids[1], [arjuna], night: 10)
  })
}

test "a lender is warned of a borrower's booking, but only on a night that they share" {
  with_server(() => {
    (company, puppeteer) = (Company(), join("puppeteer"))
    Company { person, arjuna, semar, bima, .. } = company
    _ = company.lend_to(puppeteer)
    (theirs, own) = (puppeteer.book([arjuna, semar], 30), person.book([arjuna, bima], 30))
    expect person.clashes(own) == [(theirs, [arjuna], 30)]
    expect person.get("/performances/{own}/clashes").int_at("items.0.member_id") == puppeteer.id
    expect puppeteer.clashes(theirs).is_empty()  // A borrower sees none of a lender's performances.

    puppeteer.rebook(theirs, [arjuna, semar], 29)
    expect ids_in(person.get("/performances/{own}/plan"), "affected_performances") == [theirs]
    expect person.clashes(own).is_empty()
  })
}

test "each member of a chain is warned of the bookings below them, and of none above" {
  with_server(() => {
    story = promised_story()
    people = [story.company, story.puppeteer, story.student, story.friend]
    figures: List<Int> = [story.arjuna]
    ids = people.map(person => person.book(figures, 10, travel_days: 1))
    for (today, night) in [(1, 9), (11, 11)] {  // By then it's too late for a plan.
      go_to_day(today)
      for at, person in people {
        expect person.clashes(ids[at]) == ids[at + 1..].map(id => (id, figures, night))
      }
    }
  })
}

test "a clash only shows a borrower's figures while they're in a loan that the plan covers" {
  with_server(() => {
    (company, puppeteer) = (Company(), join("puppeteer"))
    Company { person, set, arjuna, semar, .. } = company
    loan = company.lend_to(puppeteer)
    theirs = puppeteer.book([arjuna, semar], 30, travel_days: 3)
    own = person.book([arjuna, semar], 28)
    expect person.clashes(own) == [(theirs, [arjuna, semar], 28)]
    expect person.receive(loan, [semar]).status() == 201
    expect person.clashes(own) == [(theirs, [arjuna], 28)]
    expect person.receive(loan, [arjuna]).status() == 201

    // The booking runs from day 27 to day 33.
    for (starts, due, is_shown) in [
      (1, 26, false),
      (1, 27, true),
      (28, 40, true),
      (29, 40, false),
    ] {
      again = person.lend(set, Offer { to: puppeteer.id, starts, due }).int_at("id")
      expect ids_in(person.get("/performances/{own}/clashes"), "items").has(theirs) == is_shown
      plan = person.get("/performances/{own}/plan")
      expect ids_in(plan, "affected_performances").has(theirs) == is_shown
      expect person.cancel(again).status() == 200
    }
  })
}

test "a performance is listed once, with its figures from every loan" {
  with_server(() => {
    Company { person, set, arjuna, semar, .. } = Company()
    puppeteer = join("puppeteer")
    for figure in [semar, arjuna] {
      expect person.lend(set, Offer { to: puppeteer.id, figures: [figure], starts: 2 }).status()
        == 201
    }

    theirs = puppeteer.book([arjuna, semar], 10)
    expect person.clashes(person.book(set.figures, 10)) == [(theirs, [arjuna, semar], 10)]
  })
}

test "two members who lend to each other are each only shown the figure that they lent" {
  with_server(() => {
    (company, puppeteer) = (Company(), join("puppeteer"))
    _ = company.lend_to(puppeteer)
    chest = puppeteer.add_set(["Petruk"])
    expect puppeteer.lend(chest, Offer { to: company.person.id, starts: 2 }).status() == 201

    both = [company.arjuna] + chest.figures
    (own, theirs) = (company.person.book(both, 10), puppeteer.book(both, 10))
    expect company.person.clashes(own) == [(theirs, [company.arjuna], 10)]
    expect puppeteer.clashes(theirs) == [(own, chest.figures, 10)]
  })
}

test "a borrower isn't shown the booking of another who has the figure from the same lender" {
  with_server(() => {
    (company, puppeteer, student) = (Company(), join("puppeteer"), join("student"))
    (loan, arjuna) = (company.lend_to(puppeteer), company.arjuna)
    stale = puppeteer.book([arjuna], 20)
    expect company.person.receive(loan, [arjuna, company.semar]).status() == 201
    _ = company.lend_to(student)
    fresh = student.book([arjuna], 20)
    expect puppeteer.clashes(stale).is_empty() and student.clashes(fresh).is_empty()
  })
}
