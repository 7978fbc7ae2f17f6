import server/scenarios
import ./replies { refusal }
import ./scene { bytes_kept, join, lent_story, run_sql, with_server }

with scenarios

test "an owner catalogs a set, which nobody else can see or add to" {
  with_server(() => {
    (sari, joko) = (join("sari"), join("joko"))
    set = sari.add_set(["Arjuna", "Semar"])
    added = sari.post("/sets/{set.id}/figures", `{"figures":["Arjuna"]}`)
    expect added.int_at("figures.size") == 3 and added.text_at("figures.2.name") == "Arjuna"
    expect sari.get("/sets").int_at("items.size") == 1

    expect joko.get("/sets").int_at("items.size") == 0
    expect joko.get("/sets/{set.id}").status() == 404
    expect joko.post("/sets/{set.id}/figures", `{"figures":["Bima"]}`).status() == 404
  })
}

test "a figure needs a name, and a full set takes no more" {
  with_server(() => {
    sari = join("sari")
    expect sari.post("/sets", `{"name":"Kotak","figures":[" "]}`).status() == 400

    set = sari.add_set(List.filled(1000, "Buta"))
    expect refusal(sari.post("/sets/{set.id}/figures", `{"figures":["Bima"]}`)) == "over_quota"
  })
}

test "the owner sees who holds each figure, and everyone on a chain sees all of it" {
  with_server(() => {
    story = lent_story()
    set = story.company.get("/sets/{story.set.id}")
    holders = [0, 1, 2].map(at => set.int_at("figures.{at}.holder_id"))
    expect holders == [story.friend.id, story.student.id, story.puppeteer.id]

    for person in [story.company, story.student, story.friend] {
      figure = person.get("/figures/{story.arjuna}")
      expect figure.int_at("owner_id") == story.company.id
      expect figure.int_at("holder_id") == story.friend.id and figure.int_at("chain.size") == 3
      expect [0, 1, 2].map(at => figure.int_at("chain.{at}.loan_id")) == story.loans
    }

    expect story.student.receive(story.loans[2], [story.arjuna]).status() == 201
    expect story.company.get("/figures/{story.arjuna}").int_at("holder_id") == story.student.id
    expect story.friend.get("/figures/{story.arjuna}").status() == 404
    expect story.student.get("/figures/{story.bima}").status() == 404
  })
}

test "an owner has at most 1,000 sets" {
  with_server(() => {
    sari = join("sari")
    run_sql(
      "insert into puppet_set (owner_id, name) select {sari.id}, 'Kotak' from generate_series(1, 999)"
    )
    expect sari.post("/sets", `{"name":"Last"}`).status() == 201
    expect refusal(sari.post("/sets", `{"name":"One more"}`)) == "over_quota"
  })
}

test "adding no figures under an idempotency key doesn't store the set again" {
  with_server(() => {
    sari = join("sari")
    set = sari.add_set(List.filled(1000, "Buta Cakil"))
    keyed = sari.with_key("nothing new")
    expect keyed.post("/sets/{set.id}/figures", `{"figures":[]}`).int_at("figures.size") == 1000
    expect 0 < bytes_kept() < 1000
  })
}
