import keys
import server/scenarios
import /src/scene { TestMove, admin, new_move, outcome, with_server }

with scenarios
with keys.Keys, keys.KeyChecks = scene.fake_keys()

test "a family sees its own move, and an officer sees them all" {
  with_server(() => {
    (ours, theirs) = (new_move("Ito"), new_move("Diaz"))
    expect ours.officer.get("/moves").int_at("items.size") == 2
    listed = theirs.family.get("/moves")
    expect listed.int_at("items.size") == 1 and listed.int_at("items.0.id") == theirs.id
    expect listed.int_at("items.0.claim_days") == 180
    expect admin().get("/moves").status() == 403
  })
}

test "only an officer amends the allowance" {
  with_server(() => {
    move = new_move("Ito")
    path = "/moves/{move.id}"
    expect move.family.patch(path, `{"allowance_lb":9000}`).status() == 403
    expect move.officer.patch(path, `{"allowance_lb":0}`).status() == 400
    expect move.officer.patch(path, `{"allowance_lb":9000}`).status() == 200
    expect move.family.get("/moves").int_at("items.0.allowance_lb") == 9000
  })
}

test "a move has to be a family's" {
  with_server(() => {
    officer = scene.add_party("Reyes", "officer")
    for id in [officer.id, 99] {
      body = json.object().put("family_id", id).put("allowance_lb", 1000).finish()
      expect outcome(officer.client.post("/moves", body)) == "400 unknown_family"
    }
  })
}

fn set_claim_days(move: TestMove, days: Int) -> Int {
  move.officer.patch("/moves/{move.id}", json.object().put("claim_days", days).finish()).status()
}

test "a claim period is 1 to 3,650 days, and can't change while a delivery stands" {
  with_server(() => {
    move = new_move("Ito", allowance_lb: 500)
    load = move.book("main", "Atlas")
    expect load.list(["A-1", "A-2"]).status() == 201
    expect set_claim_days(move, 0) == 400 and set_claim_days(move, 3651) == 400
    expect set_claim_days(move, 3650) == 200

    delivery_id = move.deliver(load, ["A-1"], "2026-12-01").int_at("id")
    expect move.item("A-2").claim_due_on == "2036-11-28"
    expect set_claim_days(move, 3650) == 200 and set_claim_days(move, 1) == 409

    expect move.void_delivery(delivery_id).status() == 204 and set_claim_days(move, 1) == 200
    expect move.deliver(load, ["A-1"], "2026-12-01").status() == 201
    expect move.item("A-2").claim_due_on == "2026-12-02"
  })
}
