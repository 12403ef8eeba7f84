import keys
import server/scenarios { wait }
import /src/scene { new_move, with_server }

with scenarios
with keys.Keys, keys.KeyChecks = scene.fake_keys()

test "an item stays with the last mover until the next signs for it" {
  with_server(() => {
    move = new_move("Ito")
    load = move.book("main", "Atlas")
    expect load.list(["RED-1", "RED-2", "RED-3"]).status() == 201
    expect load.sign(["RED-1", "red-02"], "2027-01-05").status() == 201
    expect move.hand_over(load, "Local").sign(["RED-1"], "2027-01-05").status() == 201

    expect move.item("RED-1").last_mover_name == "Local"
    expect move.item("RED-2").last_mover_name == "Atlas" and move.item("RED-2").status == "in_care"
    expect move.item("RED-3").status == "awaiting_pickup"
    expect move.officer.get("/moves/{move.id}/receipts?tag=red-1").int_at("items.size") == 2
    expect move.officer.get("/moves/{move.id}/receipts?tag=red-2").int_at("items.size") == 1
    expect load.sign(["RED-3"], "2027-01-06").status() == 404
  })
}

test "a mover signs once, and only for its own shipment's tags" {
  with_server(() => {
    move = new_move("Ito")
    _ = move.ship("storage", "Vault", ["NTS-1"])
    load = move.ship("main", "Atlas", ["RED-1"])
    expect load.sign(["NTS-1"], "2027-01-05").text_at("code") == "unknown_tag"
    expect load.sign(["RED-9"], "2027-01-05").text_at("code") == "unknown_tag"
    expect load.sign(["RED-1"], "2027-01-05").text_at("code") == "already_signed"
    expect load.sign(["RED-1", "red-01"], "2027-01-05").status() == 400
    expect load.sign([], "2027-01-05").text_at("code") == "no_tags"
    expect move.officer.get("/moves/{move.id}/receipts").int_at("items.size") == 2
  })
}

test "a signature is no earlier than the last, and no later than today is anywhere" {
  with_server(() => {
    move = new_move("Ito")
    onward = move.hand_over(move.ship("main", "Atlas", ["RED-1"]), "Local")
    expect onward.sign(["RED-1"], "2023-05-31").text_at("code") == "out_of_order"
    expect onward.sign(["RED-1"], "2027-03-02").text_at("code") == "future_date"
    wait(1h)
    expect onward.sign(["RED-1"], "2027-03-02").status() == 201
  })
}

test "after pickup only an officer corrects an item, and nobody strikes it" {
  with_server(() => {
    move = new_move("Ito")
    load = move.ship("main", "Atlas", ["RED-1"])
    path = "/shipments/{load.id}/items/RED-1"
    expect load.mover.patch(path, `{"weight_lb":900}`).status() == 403
    expect load.mover.delete(path).status() == 403
    expect move.officer.delete(path).text_at("code") == "signed_for"
    expect move.officer.patch(path, `{"weight_lb":80}`).status() == 204
    expect move.summary().int_at("weight.counted_lb") == 80
    expect move.item("RED-1").last_mover_name == "Atlas"
  })
}
