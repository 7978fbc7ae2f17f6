import server/db { Schema }
import server/scenarios
import ./database
import ./days { day_of }
import ./replies { ids_in, problems_in, refusal }
import ./scene {
  Offer, Pair, Show, admin, go_to_day, join, lent_pair, lent_story, promised_story, with_server,
  with_server_from,
}

with scenarios

test "a member keeps a calendar of performances, which nobody else can read or change" {
  with_server(() => {
    (sari, joko) = (join("sari"), join("joko"))
    figures = sari.add_set(["Arjuna", "Semar"]).figures
    late = sari.perform(Show { date: 20, figures }).int_at("id")
    early = sari.perform(Show { date: 1, figures }).int_at("id")
    expect refusal(sari.perform(Show { date: 0, figures })) == "date_passed"
    expect ids_in(sari.get("/performances"), "items") == [early, late]
    expect ids_in(sari.get("/performances?from=2027-03-20"), "items") == [late]

    changed = Show { date: 22, travel_days: 1, kinds: [:paid], figures: [figures[1], figures[1]] }
    moved = sari.client.put("/performances/{late}", changed.body())
    expect moved.json_at("span") == `{"needed_on":"2027-03-21","free_on":"2027-03-24"}`
    expect moved.json_at("figure_ids") == "[{figures[1]}]"

    expect joko.get("/performances/{late}").status() == 404
    expect joko.client.put("/performances/{late}", changed.body()).status() == 404
    expect joko.client.delete("/performances/{late}").status() == 404
    expect refusal(joko.perform(changed)) == "not_borrowed"
    expect sari.client.delete("/performances/{late}").status() == 204
  })
}

test "a borrowed figure performs only within its loan's days and the owner's conditions" {
  with_server(() => {
    story = promised_story()
    (friend, figures) = (story.friend, [story.arjuna] + story.friend.add_set(["Petruk"]).figures)
    expect friend.perform(Show { date: 23, kinds: [:paid], figures }).status() == 201
    expect refusal(friend.perform(Show { date: 24, figures })) == "loan_ends_too_soon"
    expect refusal(friend.perform(Show { date: 25, figures })) == "loan_ends_too_soon"
    expect refusal(friend.perform(Show { date: 26, figures })) == "not_borrowed"
    expect refusal(friend.perform(Show { date: 1, travel_days: 1, figures })) == "not_borrowed"
    expect refusal(friend.perform(Show { date: 9, kinds: [:outdoors], figures })) == "forbidden"
    expect refusal(friend.perform(Show { date: 9, figures: [story.bima] })) == "not_borrowed"
  })
}

test "a performance can't be changed to a kind that's ruled out" {
  with_server(() => {
    story = promised_story()
    show = Show { date: 9, figures: [story.arjuna] }
    (friend, path) = (story.friend, "/performances/{story.friend.perform(show).int_at("id")}")
    expect friend.client.put(path, Show { ..show, kinds: [:paid] }.body()).status() == 200
    expect refusal(friend.client.put(path, Show { ..show, kinds: [:outdoors] }.body()))
      == "forbidden"
    expect friend.get(path).json_at("kinds") == `["paid"]`
  })
}

test "a performance shows a problem once its loan is gone, until another covers it" {
  with_server(() => {
    story = lent_story()
    id = story.friend.perform(Show { date: 9, figures: [story.arjuna] }).int_at("id")
    expect story.student.receive(story.loans[2], [story.arjuna]).status() == 201
    expect story.friend.get("/performances/{id}").text_at("problems.0.reason") == "not_borrowed"

    again = Offer { to: story.friend.id, due: 20 }
    expect story.student.lend_onward(story.loans[1], again).status() == 201
    expect story.friend.get("/performances/{id}").int_at("problems.size") == 0
  })
}

test "a figure that's sent home for good can't be performed with, until it's received back" {
  with_server(() => {
    pair = lent_pair()
    Pair { puppeteer, arjuna, semar, loan, .. } = pair
    wedding = puppeteer.book(Show { date: 20, figures: [arjuna, semar] })
    expect puppeteer.send(loan, [arjuna]).status() == 201

    plan = wedding.plan()
    for reply in [wedding.get(), plan] { expect problems_in(reply) == [(arjuna, "sent_home")] }
    expect plan.json_at("is_possible") == "false"
    expect refusal(puppeteer.perform(pair.show(2))) == "sent_home"
    expect refusal(puppeteer.perform(pair.show(59))) == "loan_ends_too_soon"

    expect puppeteer.receive(loan, [arjuna]).status() == 201
    expect wedding.reasons().is_empty()
  })
}

test "a performance whose figure was sent home can't even be renamed, but can be deleted" {
  with_server(() => {
    pair = lent_pair()
    wedding = pair.puppeteer.book(pair.show(20))
    expect pair.puppeteer.send(pair.loan, [pair.arjuna]).status() == 201
    expect refusal(wedding.put(Show { ..pair.show(20), title: "Gala" })) == "sent_home"
    expect wedding.get().text_at("title") == pair.show(20).title
    wedding.delete()
  })
}

test "a figure that's sent home under a recall has just the problem that the recall gives" {
  with_server(() => {
    lends_back = each(true, false)
    pair = lent_pair()
    festival = pair.book_festival(10, lends_back: lends_back)
    wedding = pair.puppeteer.book(pair.show(20))
    festival.recall()

    problems: List<Text> = if lends_back { [] } else { ["recalled"] }
    expect wedding.reasons() == problems
    expect pair.puppeteer.send(pair.loan, [pair.arjuna]).status() == 201
    expect wedding.reasons() == problems
  })
}

test "a booking is only refused as sent_home if none of its figures has another problem" {
  with_server(() => {
    Pair { company, puppeteer, arjuna, semar, loan, .. } = lent_pair()
    company.recall(Show { date: 10, figures: [semar] })
    expect puppeteer.send(loan, [arjuna]).status() == 201
    expect refusal(puppeteer.perform(Show { date: 5, figures: [arjuna, semar] })) == "sent_home"
    expect refusal(puppeteer.perform(Show { date: 20, figures: [arjuna, semar] })) == "recalled"
  })
}

test "sending a figure home leaves other loans' performances, and the lender's plan, as they were" {
  with_server(() => {
    pair = lent_pair()
    festival = pair.book_festival(10)
    Pair { company, puppeteer, student, set, arjuna, loan, .. } = pair
    expect pair.offer_arjuna(20, 50).status() == 201
    expect company.lend(set, Offer { to: puppeteer.id, starts: 61, due: 90 }).status() == 201
    (exam, next_season) = (student.book(pair.show(30)), puppeteer.book(pair.show(70)))
    same_night = puppeteer.book(pair.show(10))
    expect puppeteer.send(loan, [arjuna]).status() == 201

    expect exam.reasons().is_empty() and next_season.reasons().is_empty()
    expect ids_in(festival.plan(), "affected_performances") == [same_night.id]
    expect festival.clashes().int_at("items.size") == 1
  })
}

test "only upcoming performances count toward a member's quota" {
  set_time_limit(120s)
  with_server(() => {
    sari = join("sari")
    figures = sari.add_set(["Arjuna"]).figures
    for _ in 0..500 {
      expect sari.perform(Show { date: 1, figures }).status() == 201
    }

    expect refusal(sari.perform(Show { date: 2, figures })) == "over_quota"
    go_to_day(2)
    expect sari.perform(Show { date: 2, figures }).status() == 201
  })
}

test "a member's upcoming performances have at most 50,000 figures between them" {
  set_time_limit(5m)
  with_server(() => {
    (sari, joko) = (join("sari"), join("joko"))
    figures = sari.add_set(List.filled(1000, "Buta")).figures
    for _ in 0..49 {
      expect sari.perform(Show { date: 1, figures }).status() == 201
    }

    expect sari.perform(Show { date: 1, figures: figures[1..] }).status() == 201
    (one, two) = (Show { date: 2, figures: figures[..1] }, Show { date: 2, figures: figures[..2] })
    last = sari.perform(one).int_at("id")
    expect refusal(sari.perform(one)) == "over_quota"
    expect refusal(sari.client.put("/performances/{last}", two.body())) == "over_quota"
    expect sari.get("/performances/{last}").int_at("figure_ids.size") == 1
    expect sari.client.put("/performances/{last}", one.body()).status() == 200
    expect joko.perform(Show { date: 2, figures: joko.add_set(["Bima"]).figures }).status() == 201

    go_to_day(2)
    expect sari.client.put("/performances/{last}", two.body()).status() == 200
  })
}

test "a performance has to be over by the calendar's last day" {
  with_server(() => {
    sari = join("sari")
    set = sari.add_set(["Arjuna"])
    last_day = day_of(Day.read("2999-12-31") else panic("it's a date"))
    latest = Show { date: last_day - 2, travel_days: 1, figures: set.figures }
    id = sari.perform(latest).int_at("id")
    expect sari.get("/performances/{id}/plan").text_at("span.free_on") == "2999-12-31"
    expect sari.get("/sets/{set.id}/plan?date=2999-12-31&travel_days=365").status() == 200

    for show in [Show { ..latest, travel_days: 2 }, Show { date: last_day, figures: set.figures }] {
      expect sari.perform(show).status() == 400
      expect sari.client.put("/performances/{id}", show.body()).status() == 400
    }

    first_day = day_of(Day.read("1900-01-01") else panic("it's a date"))
    earliest = Show { ..latest, date: first_day, travel_days: 365 }
    expect refusal(sari.perform(earliest)) == "date_passed"
    expect refusal(sari.client.put("/performances/{id}", earliest.body())) == "date_passed"
  })
}

test "a performance only lends back if it says so" {
  with_server(() => {
    sari = join("sari")
    plain = Show { date: 9, figures: sari.add_set(["Arjuna"]).figures }
    lending = Show { ..plain, lends_back: true }
    path = "/performances/{sari.perform(lending).int_at("id")}"
    expect sari.get(path).json_at("lends_back") == "true"
    expect sari.get("/performances").json_at("items.0.lends_back") == "true"

    keeping = Show { ..plain, lends_back: false }
    expect sari.client.put(path, keeping.body()).json_at("lends_back") == "false"
    expect sari.client.put(path, lending.body()).json_at("lends_back") == "true"
    expect sari.perform(plain).json_at("lends_back") == "false"

    with_null = lending.body().replace("true", "null")
    expect sari.post("/performances", with_null).status() == 400
    expect sari.client.put(path, with_null).status() == 400
  })
}

test "a performance that an older build saved doesn't lend back" {
  steps = database.Migrations.steps
  added_at = steps.find_where(
    step => step.statement().with_placeholders().contains("add lends_back")
  ) else panic("a migration adds the column")
  festival: Sql = """
    insert into performance (member_id, title, date, travel_days, kinds, needed_on, free_on)
    values (1, 'Festival', '2027-03-09', 0, array[]::text[], '2027-03-09', '2027-03-10')
    """
  with_server_from(steps[..added_at], [festival], () => {
    expect admin().get("/performances").json_at("items.0.lends_back") == "false"
  })
}
