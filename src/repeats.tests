import json
import server/scenarios { Reply }
import ./conditions { Conditions, Instruction }
import ./replies { ids_in }
import ./scene {
  Booking, Offer, Person, Show, Story, admin, bytes_kept, join, unlent_story, with_server,
}

with scenarios

// Sends a write twice under a new key. The repeat has to be answered as the first was.
fn Person.write_twice(self, method: Str, path: Str, body: Str = "") -> Reply {
  before = bytes_kept()
  client = @with_key("{method} {path}").client
  (first, repeat) = (client.call(method, path, body), client.call(method, path, body))
  expect 200 <= first.status() <= 204
  expect repeat.status() == first.status() and repeat.body == first.body

  // A reply may echo the request, and the library keeps each id in it a second time.
  expect bytes_kept() - before <= 2 * body.size + 500
  first
}

// No quota counts keys, so what one keeps mustn't grow with what's already stored.
test "every write is repeated from a record that's about the size of its request" {
  with_server(() => {
    (sari, joko, wati) = (join("sari"), join("joko"), join("wati"))
    _ = Person { id: 1, client: admin() }.write_twice("POST", "/accounts", `{"name":"agus"}`)

    names = List.filled(100, "Buta Cakil")
    chest = json.object().put("name", "Kyai Kanyut").put("figures", names).finish()
    made = sari.write_twice("POST", "/sets", chest)
    (set, figures) = ("/sets/{made.int_at("id")}", ids_in(made, "figures"))
    _ = sari.write_twice("POST", "{set}/figures", `{"figures":["Arjuna"]}`)

    asked = Conditions { onward_links: 1, instructions: List.filled(50, Instruction("Keep dry")) }
    offer = Offer { to: joko.id, conditions: asked }
    loan = "/loans/{sari.write_twice("POST", "{set}/loans", offer.body()).int_at("id")}"
    _ = joko.write_twice("POST", "{loan}/onward-loans", Offer { to: wati.id, due: 20 }.body())
    _ = sari.write_twice("PATCH", loan, `{"travel_days":3}`)
    receipt = json.object().put("action", "received").put("figure_ids", figures).finish()
    _ = joko.write_twice("POST", "{loan}/handovers", receipt)
    _ = joko.write_twice("POST", "{loan}/cancel", "\{}")

    show = Show { date: 9, figures }.body()
    performance = "/performances/{sari.write_twice("POST", "/performances", show).int_at("id")}"
    _ = sari.write_twice("PUT", performance, show)
    _ = sari.write_twice("PUT", "{performance}/recall")
    _ = sari.write_twice("DELETE", "{performance}/recall")
    _ = sari.write_twice("DELETE", performance)
  })
}

test "a repeat shows a loan as it is now, and a performance as it was" {
  with_server(() => {
    Story { company, puppeteer, set, arjuna, .. } = unlent_story()
    (lender, offer) = (company.with_key("loan"), Offer { to: puppeteer.id, figures: [arjuna] })
    loan = lender.lend(set, offer).int_at("id")
    expect puppeteer.receive(loan, [arjuna]).status() == 201
    lent_again = lender.lend(set, offer)
    expect lent_again.status() == 201 and lent_again.int_at("id") == loan
    expect lent_again.text_at("figures.0.stage") == "borrowed"

    (performer, show) = (company.with_key("booking"), Show { date: 10, figures: [arjuna] })
    booked = performer.perform(show)
    Booking { performer: company, id: booked.int_at("id") }.recall()
    expect performer.perform(show).body == booked.body and booked.json_at("is_recalling") == "false"
    listed = company.get("/performances")
    expect listed.int_at("items.size") == 1 and listed.json_at("items.0.is_recalling") == "true"
  })
}
