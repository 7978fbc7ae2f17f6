import server/scenarios { anonymous }
import ./scene { admin, join, lent_pair, lent_story, with_server, with_token }

with scenarios

test "only staff add accounts and hand out tokens, and a new token ends the last one" {
  with_server(() => {
    sari = join("sari")
    expect sari.get("/me").text_at("name") == "sari" and anonymous().get("/me").status() == 401
    expect sari.post("/accounts", `{"name":"joko"}`).status() == 403
    expect sari.post("/accounts/{sari.id}/token").status() == 403
    expect admin().post("/accounts/{sari.id}/token", "").status() == 201
    expect sari.get("/me").status() == 401
  })
}

test "members see each other's names, and nothing more" {
  with_server(() => {
    (sari, _) = (join("sari"), join("joko"))
    expect sari.get("/accounts").json_at("items.2") == `{"id":3,"name":"joko"}`
  })
}

test "staff can't see or change other members' loans" {
  with_server(() => {
    story = lent_story()
    loan = "/loans/{story.loans[0]}"
    for path in [loan, "{loan}/handovers", "/sets/{story.set.id}", "/figures/{story.bima}"] {
      expect admin().get(path).status() == 404
    }

    expect admin().get("/loans").int_at("items.size") == 0
    expect admin().post("{loan}/cancel", `{}`).status() == 404
  })
}

test "added staff can do what the admin can, and a token for the admin works beside the setting" {
  with_server(() => {
    loan = lent_pair().loan
    id = admin().post("/accounts", `{"name":"clerk","role":"staff"}`).int_at("id")
    clerk = with_token("clerk", admin().post("/accounts/{id}/token", "").text_at("token"))
    expect clerk.post("/accounts", `{"name":"joko"}`).status() == 201
    expect clerk.get("/loans/{loan}").status() == 404

    issued = with_token("admin again", clerk.post("/accounts/1/token", "").text_at("token"))
    for client in [issued, admin()] { expect client.get("/me").body == `{"id":1,"name":"admin"}` }
  })
}
