import server/scenarios
import ./scene { join, refusal, with_server }

with scenarios

test "an owner catalogs a set, which nobody else can see or add to" {
  with_server(() => {
    (sari, joko) = (join("sari"), join("joko"))
    set = sari.add_set(["Arjuna", "Semar"])
    added = sari.post("/sets/{set.id}/figures", `{"figures":["Arjuna"]}`)
    expect added.int_at("figures.size") == 3 and added.text_at("figures.2.name") == "Arjuna"
    expect sari.get("/sets").int_at("items.size") == 1

    expect joko.get("/sets").int_at("items.size") == 0
    expect joko.get("/sets/{set.id}").status() == 404
    expect joko.post("/sets/{set.id}/figures", `{"figures":["Bima"]}`).status() == 404
  })
}

test "a figure needs a name, and a full set takes no more" {
  with_server(() => {
    sari = join("sari")
    expect sari.post("/sets", `{"name":"Kotak","figures":[" "]}`).status() == 400

    set = sari.add_set(List.filled(1000, "Buta"))
    expect refusal(sari.post("/sets/{set.id}/figures", `{"figures":["Bima"]}`)) == "over_quota"
  })
}
