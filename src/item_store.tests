import keys
import server/scenarios
import server/test_db
import ./scene { new_move, with_server }

with scenarios
with keys.Keys, keys.KeyChecks = scene.fake_keys()

// Its weight isn't a valid Pounds, so any request that loads this item gets 500.
fn make_unreadable(tag: Str) {
  with db.Pool = db.new_pool(), db.Db = test_db.of_scene() {
    db.transaction(tx => tx.must_change("update item set weight_lb = 2000000 where tag = {tag}"))
  }
}

test "no change loads an item that it neither names nor alters" {
  with_server(() => {
    move = new_move("Ito")
    (load, onward) = (move.book("main", "Atlas"), move.book("main", "Local"))
    expect load.list(["RED-1", "RED-2", "RED-3"]).status() == 201
    urgent = move.ship("urgent", "Airlift", ["AIR-1", "AIR-2", "AIR-3"])
    expect move.deliver(urgent, ["AIR-1"], "2027-01-01").status() == 201
    for tag in ["RED-3", "AIR-1", "AIR-3"] { make_unreadable(tag) }

    statuses = [
      load.list(["RED-4"]).status(),
      load.mover.patch(load.line_path("RED-1"), `{"weight_lb":5}`).status(),
      move.officer.delete(load.line_path("RED-2")).status(),
      load.sign(["RED-1"], "2027-01-02").status(),
      move.void_receipt(load.sign(["RED-4"], "2027-01-02").int_at("id")).status(),
      move.transfer(onward, ["RED-1", "RED-4"]).status(),
      move.deliver(onward, ["RED-1"], "2027-01-03").status(),
    ]
    expect statuses == [201, 204, 204, 201, 204, 204, 201]
    expect move.void_delivery(move.deliver(urgent, ["AIR-2"], "2027-01-04").int_at("id")).status()
      == 204
  })
}
