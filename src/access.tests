import server/access_test { Customer }
import server/request_search
import server/scenarios
import ./conditions { Conditions }
import ./scene { Offer, Show, admin, join, with_server, with_server_after }

with scenarios

// The access test knows whose an id is by its number, so no two tables may share one.
fn with_distinct_ids(scene: fn()) {
  with_server_after(
    [
      """
        select setval('puppet_set_id_seq', 100000), setval('figure_id_seq', 200000),
          setval('loan_id_seq', 300000), setval('handover_id_seq', 400000),
          setval('performance_id_seq', 500000)
        """,
    ],
    scene,
  )
}

// A circle is an owner, a borrower and a student, who have used every route between them.
fn set_up_circle(name: Str) -> Customer {
  (owner, borrower, student) = (join(name), join("{name}'s friend"), join("{name}'s student"))
  set = owner.add_set(["{name}'s Arjuna", "{name}'s Semar", "{name}'s Bima"], "{name}'s chest")
  figures = [set.figures[0]]

  asked = Conditions { onward_links: 2, instructions: ["{name} says to keep them dry"] }
  loan = owner.lend(set, Offer { to: borrower.id, conditions: asked }).int_at("id")
  onward = borrower.lend_onward(loan, Offer { to: student.id, figures, due: 20 }).int_at("id")
  festival = Show { title: "{name}'s festival", date: 15, figures }
  id = owner.perform(festival).int_at("id")
  for reply in [
    borrower.receive(loan, figures),
    student.receive(onward, figures),
    owner.cancel(loan, [set.figures[1]]),
    owner.client.patch("/loans/{loan}", `{"due_on":"2027-03-31"}`),
    student.perform(Show { title: "{name}'s rehearsal", date: 16, figures }),
    owner.client.put("/performances/{id}", festival.body()),
    owner.client.put("/performances/{id}/recall", ""),
    owner.get("/sets/{set.id}/plan?date=2027-03-15&figure_id={figures[0]}"),
    owner.get("/figures/{figures[0]}"),
    student.get("/deadlines"),
  ] {
    expect 200 <= reply.status() <= 204
  }

  Customer {
    people: [owner.client, borrower.client, student.client],
    staff: [admin()],
    staff_only: ["POST /accounts", "POST /accounts/:id/token"],
  }
}

// This finds each route by itself, and fails if one circle can see or change another's data.
test "each route keeps circles of lenders apart" {
  set_time_limit(10m)
  access_test.run(with_distinct_ids, set_up_circle, [
    // Any member may look another up, and lend to them.
    :shared("GET /accounts"),
    :shared_input("POST /sets/:id/loans", "borrower_id"),
    :shared_input("POST /loans/:id/onward-loans", "borrower_id"),
  ])
}

test "no request breaks one of the database's rules, or gets a 500" (seed: request_search.Seed) {
  set_time_limit(10m)
  request_search.run(with_server, seed, set_up_circle)
}
