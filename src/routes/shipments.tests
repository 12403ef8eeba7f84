import keys
import server/scenarios
import /src/scene { new_move, outcome, with_server }

with scenarios
with keys.Keys, keys.KeyChecks = scene.fake_keys()

test "a mover sees a shipment only while it's assigned" {
  with_server(() => {
    move = new_move("Ito")
    (urgent, _) = (move.book("urgent", "Airlift"), move.book("main", "Atlas"))
    expect move.family.get("/shipments?move_id={move.id}").int_at("items.size") == 2
    expect new_move("Diaz").family.get("/shipments").int_at("items.size") == 0
    expect urgent.mover.get("/shipments").int_at("items.size") == 1

    onward = move.hand_over(urgent, "Local")
    expect urgent.mover.get("/shipments").int_at("items.size") == 0
    expect onward.mover.get("/shipments").text_at("items.0.kind") == "urgent"
  })
}

test "a shipment can only be given to a mover" {
  with_server(() => {
    move = new_move("Ito")
    load = move.book("main", "Atlas")
    booked = move.officer.post("/moves/{move.id}/shipments", `{"kind":"main","mover_id":1}`)
    assigned = move.officer.put("/shipments/{load.id}/mover", `{"mover_id":1}`)
    expect outcome(booked) == "400 unknown_mover" and outcome(assigned) == "400 unknown_mover"
  })
}
