import keys
import server/scenarios { anonymous }
import /src/scene { add_party, admin, with_server }

with scenarios
with Keys, keys.KeyChecks = scene.fake_keys()

test "a new token ends the last one" {
  with_server(() => {
    officer = add_party("Reyes", "officer")
    expect officer.client.get("/accounts").text_at("items.0.name") == "Reyes"
    expect admin().post("/accounts/{officer.id}/token", "").status() == 201
    expect officer.client.get("/accounts").status() == 401
    expect anonymous().get("/accounts").status() == 401
  })
}

test "only the admin adds accounts and hands out tokens" {
  with_server(() => {
    for role in ["family", "mover", "officer"] {
      client = add_party(role, role).client
      expect client.post("/accounts", `{"name":"Eve","role":"officer"}`).status() == 403
      expect client.post("/accounts/1/token", "").status() == 403
      expect client.get("/accounts").status() == if role == "officer" { 200 } else { 403 }
    }
  })
}

test "the accounts come a page at a time, each once and without its token" {
  with_server(() => {
    for (name, role) in [("Reyes", "officer"), ("Ito", "family"), ("Atlas", "mover")] {
      _ = add_party(name, role)
    }

    first = admin().get("/accounts?limit=2")
    expect first.json_at("items")
      == `[{"id":1,"name":"Reyes","role":"officer"},{"id":2,"name":"Ito","role":"family"}]`
    last = admin().get("/accounts?limit=2&after={first.text_at("next")}")
    expect last.body == `{"items":[{"id":3,"name":"Atlas","role":"mover"}]}`
    expect admin().get("/accounts?after=nonsense").status() == 400
  })
}
