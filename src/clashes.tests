// Figures that are double booked.
import json
import tasks
import server/scenarios { Reply }
import ./days { march }
import ./replies { clashes_in, ids_in }
import ./scene {
  Booking, Offer, Pair, Show, Story, go_to_day, join, lent_pair, promised_story, unlent_story,
  with_server,
}

with scenarios

// Each clash's `id`, `figure_ids` and `first_night`.
fn listed(booking: Booking) -> List<(Int, List<Int>, Int)> {
  clashes_in(booking.clashes()).map(clash => (clash.id, clash.figure_ids, clash.first_night))
}

// Each of the two lists just the other.
fn expect_clash(one: Booking, other: Booking, figures: List<Int>, night: Int) {
  expect listed(one) == [(other.id, figures, night)] and listed(other) == [(one.id, figures, night)]
}

test "a clash needs both a figure and a night in common" {
  with_server(() => {
    Story { company, arjuna, semar, bima, .. } = unlent_story()
    first = company.book(Show { date: 10, travel_days: 2, figures: [arjuna, semar] })
    second = company.book(Show { date: 12, figures: [semar, bima] })
    later = company.book(Show { date: 13, figures: [arjuna] })
    beside = company.book(Show { date: 10, figures: [bima] })
    expect_clash(first, second, [semar], night: 12)
    expect listed(later).is_empty() and listed(beside).is_empty()

    expect second.clashes().json_at("items.0")
      == json.object()
        .put("id", first.id)
        .put("member_id", company.id)
        .put("title", "Dewa Ruci")
        .put("date", march(10))
        .put("figure_ids", [semar])
        .put("first_night", march(12))
        .finish()
  })
}

test "clashes are listed by date and then id, a page at a time" {
  with_server(() => {
    Story { company, arjuna, semar, .. } = unlent_story()
    first = company.book(Show { date: 20, travel_days: 3, figures: [arjuna] })
    ids = [(22, 0), (18, 0), (22, 0), (15, 2), (16, 0)].map(
      ((date, travel_days)) => company.book(Show { date, travel_days, figures: [arjuna] }).id
    )
    expect listed(first) == [
      (ids[3], [arjuna], 17),
      (ids[1], [arjuna], 18),
      (ids[0], [arjuna], 22),
      (ids[2], [arjuna], 22),
    ]

    _ = company.book(Show { date: 19, figures: [semar] })  // It takes up no room on a page.
    path = "{first.path()}/clashes?limit=3"
    page = company.get(path)
    expect ids_in(page, "items") == [ids[3], ids[1], ids[0]]
    last = company.get("{path}&after={page.text_at("next")}")
    expect ids_in(last, "items") == [ids[2]] and json.parse(last.body).at("next").opt_text() is none
  })
}

test "clashes follow every change at once" {
  with_server(() => {
    Story { company, arjuna, semar, bima, .. } = unlent_story()
    show = Show { date: 10, figures: [arjuna] }
    (first, second) = (company.book(show), company.book(show))
    expect_clash(first, second, [arjuna], night: 10)
    expect second.put(Show { ..show, date: 11 }).status() == 200
    expect listed(first).is_empty() and listed(second).is_empty()
    expect second.put(Show { ..show, date: 11, travel_days: 1 }).status() == 200
    expect_clash(first, second, [arjuna], night: 10)

    larger = Show { ..show, figures: [bima, arjuna, semar] }
    for booking in [first, second] { expect booking.put(larger).status() == 200 }
    expect listed(first) == [(second.id, [arjuna, semar, bima], 10)]

    second.delete()
    expect listed(first).is_empty() and second.clashes().status() == 404
  })
}

test "only nights from today on count, even once a performance's date has passed" {
  with_server(() => {
    Story { company, arjuna, .. } = unlent_story()
    both = [9, 10].map(date => company.book(Show { date, travel_days: 2, figures: [arjuna] }))
    for (today, night) in [(1, 8), (11, 11)] {
      go_to_day(today)
      expect_clash(both[0], both[1], [arjuna], night)
    }

    go_to_day(12)
    for booking in both { expect listed(booking).is_empty() }
  })
}

test "a borrower's own clashes are listed, even once their loan is gone, and only to them" {
  with_server(() => {
    pair = lent_pair()
    Pair { company, puppeteer, arjuna, loan, .. } = pair
    (first, second) = (puppeteer.book(pair.show(20)), puppeteer.book(pair.show(20)))
    expect_clash(first, second, [arjuna], night: 20)
    for other in [join("stranger"), company] {
      for booking in [first, second] {
        expect other.get("{booking.path()}/clashes").status() == 404
      }
    }

    expect company.receive(loan, [arjuna]).status() == 201
    expect_clash(first, second, [arjuna], night: 20)
  })
}

test "two bookings at once are both accepted, and each lists the other" {
  with_server(() => {
    Story { company, arjuna, .. } = unlent_story()
    show = Show { date: 10, figures: [arjuna] }
    both = simulate(only: [], () => tasks.map_index(2, _ => company.book(show)))
    expect_clash(both[0], both[1], [arjuna], night: 10)
  })
}

test "a lender is warned of a borrower's booking, but only on a night that they share" {
  with_server(() => {
    Pair { company, puppeteer, set, arjuna, semar, .. } = lent_pair()
    bima = company.post("/sets/{set.id}/figures", `{"figures":["Bima"]}`).int_at("figures.2.id")
    wedding = Show { date: 30, figures: [arjuna, semar] }
    (theirs, own) =
      (puppeteer.book(wedding), company.book(Show { date: 30, figures: [arjuna, bima] }))
    expect listed(own) == [(theirs.id, [arjuna], 30)]
    expect clashes_in(own.clashes())[0].member_id == puppeteer.id
    expect listed(theirs).is_empty()  // A borrower sees none of a lender's performances.

    expect theirs.put(Show { ..wedding, date: 29 }).status() == 200
    expect ids_in(own.plan(), "affected_performances") == [theirs.id]
    expect listed(own).is_empty()
  })
}

test "each member of a chain is warned of the bookings below them, and of none above" {
  with_server(() => {
    story = promised_story()
    people = [story.company, story.puppeteer, story.student, story.friend]
    figures: List<Int> = [story.arjuna]
    bookings = people.map(person => person.book(Show { date: 10, travel_days: 1, figures }))
    for (today, night) in [(1, 9), (11, 11)] {  // By then it's too late for a plan.
      go_to_day(today)
      for at, booking in bookings {
        expect listed(booking) == bookings[at + 1..].map(below => (below.id, figures, night))
      }
    }
  })
}

test "a clash only shows a borrower's figures while they're in a loan that the plan covers" {
  with_server(() => {
    Pair { company, puppeteer, set, arjuna, semar, loan, .. } = lent_pair()
    theirs = puppeteer.book(Show { date: 30, travel_days: 3, figures: [arjuna, semar] })
    own = company.book(Show { date: 28, figures: [arjuna, semar] })
    expect listed(own) == [(theirs.id, [arjuna, semar], 28)]
    expect company.receive(loan, [semar]).status() == 201
    expect listed(own) == [(theirs.id, [arjuna], 28)]
    expect company.receive(loan, [arjuna]).status() == 201

    // The booking runs from day 27 to day 33.
    for (starts, due, is_shown) in [
      (1, 26, false),
      (1, 27, true),
      (28, 40, true),
      (29, 40, false),
    ] {
      again = company.lend(set, Offer { to: puppeteer.id, starts, due }).int_at("id")
      expect ids_in(own.clashes(), "items").has(theirs.id) == is_shown
      expect ids_in(own.plan(), "affected_performances").has(theirs.id) == is_shown
      expect company.cancel(again).status() == 200
    }
  })
}

test "a performance is listed once, with its figures from every loan" {
  with_server(() => {
    Story { company, puppeteer, set, arjuna, semar, .. } = unlent_story()
    for figure in [semar, arjuna] {
      offer = Offer { to: puppeteer.id, figures: [figure], starts: 2 }
      expect company.lend(set, offer).status() == 201
    }

    theirs = puppeteer.book(Show { date: 10, figures: [arjuna, semar] })
    own = company.book(Show { date: 10, figures: set.figures })
    expect listed(own) == [(theirs.id, [arjuna, semar], 10)]
  })
}

test "two members who lend to each other are each only shown the figure that they lent" {
  with_server(() => {
    Pair { company, puppeteer, arjuna, .. } = lent_pair()
    chest = puppeteer.add_set(["Petruk"])
    expect puppeteer.lend(chest, Offer { to: company.id, starts: 2 }).status() == 201

    show = Show { date: 10, figures: [arjuna] + chest.figures }
    (own, theirs) = (company.book(show), puppeteer.book(show))
    expect listed(own) == [(theirs.id, [arjuna], 10)]
    expect listed(theirs) == [(own.id, chest.figures, 10)]
  })
}

test "a borrower isn't shown the booking of another who has the figure from the same lender" {
  with_server(() => {
    pair = lent_pair()
    Pair { company, puppeteer, student, set, loan, .. } = pair
    stale = puppeteer.book(pair.show(20))
    expect company.receive(loan, set.figures).status() == 201
    next = company.lend(set, Offer { to: student.id, due: 60 }).int_at("id")
    expect student.receive(next, set.figures).status() == 201
    fresh = student.book(pair.show(20))
    expect listed(stale).is_empty() and listed(fresh).is_empty()
  })
}
