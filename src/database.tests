import keys
import sql
import server/scenarios
import server/test_db
import ./scene { new_move, with_server }

with scenarios
with keys.Keys, keys.KeyChecks = scene.fake_keys()

test "a claim period keeps its length once it has begun" {
  with_server(() => {
    move = new_move("Ito")
    expect move.deliver(move.ship("main", "Atlas", ["RED-1"]), [], "2027-01-01").status() == 201
    expect move.officer.patch("/moves/{move.id}", `{"claim_days":10}`).status() == 409
    expect move.officer.patch("/moves/{move.id}", `{"allowance_lb":50}`).status() == 200
    expect move.item("RED-1").claim_due_on == "2027-06-30"
  })
}

// Sends a write that no route would, and returns why the database refused it.
fn refusal_of(statement: sql.Statement) -> Text {
  with db.Pool = db.new_pool(), db.Db = test_db.of_scene() {
    db.transaction(tx => tx.execute(statement)) catch e { return "{e.detail()}" }
  }

  "accepted"
}

test "the database refuses items that disagree with the signatures" {
  with_server(() => {
    move = new_move("Ito")
    load = move.ship("main", "Atlas", ["RED-1", "RED-2"])
    expect load.list(["RED-3"]).status() == 201
    _ = move.ship("storage", "Vault", ["NTS-1"])
    expect move.deliver(load, ["RED-1"], "2027-01-01").status() == 201

    hidden = refusal_of("update item set due_with_id = null where tag = 'RED-2'")
    early = refusal_of("update item set due_with_id = 1 where tag = 'NTS-1'")
    expect hidden.contains("due_with_first_delivery") and early.contains("due_with_first_delivery")
    expect refusal_of("delete from item where tag = 'RED-2'").contains("signed_items_stay")
    expect refusal_of("delete from item where tag = 'RED-3'").contains("missing_items_stay")
  })
}
