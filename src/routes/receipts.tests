import keys
import tasks
import server/scenarios { wait }
import /src/scene { new_move, refusal, with_server }

with scenarios
with keys.Keys, keys.KeyChecks = scene.fake_keys()

test "an item stays with the last mover until the next signs for it" {
  with_server(() => {
    move = new_move("Ito")
    load = move.book("main", "Atlas")
    expect load.list(["RED-1", "RED-2", "RED-3"]).status() == 201
    expect load.sign(["RED-1", "red-02"], "2027-01-05").status() == 201
    expect move.hand_over(load, "Local").sign(["RED-1"], "2027-01-05").status() == 201

    expect move.item("RED-1").last_mover_name == "Local"
    expect move.item("RED-2").last_mover_name == "Atlas" and move.item("RED-2").status == "in_care"
    expect move.item("RED-3").status == "awaiting_pickup"
    expect move.officer.get("/moves/{move.id}/receipts?tag=red-1").int_at("items.size") == 2
    expect move.officer.get("/moves/{move.id}/receipts?tag=red-2").int_at("items.size") == 1
    expect load.sign(["RED-3"], "2027-01-06").status() == 404
  })
}

test "a mover signs once, and only for its own shipment's tags" {
  with_server(() => {
    move = new_move("Ito")
    _ = move.ship("storage", "Vault", ["NTS-1"])
    load = move.ship("main", "Atlas", ["RED-1"])
    expect load.sign(["NTS-1"], "2027-01-05").text_at("code") == "unknown_tag"
    expect load.sign(["RED-9"], "2027-01-05").text_at("code") == "unknown_tag"
    expect load.sign(["RED-1"], "2027-01-05").text_at("code") == "already_signed"
    expect load.sign(["RED-1", "red-01"], "2027-01-05").status() == 400
    expect load.sign([], "2027-01-05").text_at("code") == "no_tags"
    expect move.officer.get("/moves/{move.id}/receipts").int_at("items.size") == 2
  })
}

test "a signature is no earlier than the last, and no later than today is anywhere" {
  with_server(() => {
    move = new_move("Ito")
    onward = move.hand_over(move.ship("main", "Atlas", ["RED-1"]), "Local")
    expect onward.sign(["RED-1"], "2023-05-31").text_at("code") == "out_of_order"
    expect onward.sign(["RED-1"], "2027-03-02").text_at("code") == "future_date"
    wait(1h)
    expect onward.sign(["RED-1"], "2027-03-02").status() == 201
  })
}

test "after pickup only an officer corrects an item, and nobody strikes it" {
  with_server(() => {
    move = new_move("Ito")
    load = move.ship("main", "Atlas", ["RED-1"])
    path = "/shipments/{load.id}/items/RED-1"
    expect load.mover.patch(path, `{"weight_lb":900}`).status() == 403
    expect load.mover.delete(path).status() == 403
    expect move.officer.delete(path).text_at("code") == "signed_for"
    expect move.officer.patch(path, `{"weight_lb":80}`).status() == 204
    expect move.summary().int_at("weight.counted_lb") == 80
    expect move.item("RED-1").last_mover_name == "Atlas"
  })
}

test "an officer voids a receipt with a wrong date, and the true delivery sets the deadline" {
  with_server(() => {
    (move, other) = (new_move("Ito", allowance_lb: 150), new_move("Diaz"))
    load = move.book("main", "Atlas")
    expect load.list(["A-1", "A-2"]).status() == 201
    wrong_id = load.sign(["A-1", "A-2"], "2026-11-01").int_at("id")
    expect move.deliver(load, ["A-1"], "2026-03-01").text_at("code") == "out_of_order"

    for client in [load.mover, move.family] {
      expect client.post("/moves/{move.id}/receipts/{wrong_id}/void", "").status() == 403
    }

    expect other.void_receipt(wrong_id).status() == 404 and move.void_receipt(99).status() == 404
    expect move.void_receipt(wrong_id).status() == 204
    expect refusal(move.void_receipt(wrong_id)) == "409 not_latest"
    expect move.items().map(item => item.status) == ["awaiting_pickup", "awaiting_pickup"]

    path = "/shipments/{load.id}/items/A-2"
    expect refusal(load.mover.patch(path, `{"weight_lb":1}`)) == "403 officer_only"
    expect refusal(load.mover.delete(path)) == "403 officer_only"

    expect load.sign(["A-1", "A-2"], "2026-01-11").status() == 201
    expect move.deliver(load, ["A-1"], "2026-03-01").status() == 201
    lost = move.item("A-2")
    expect lost.status == "missing" and lost.claim_due_on == "2026-08-28"
    expect lost.last_mover_name == "Atlas" and lost.last_signed_on == "2026-01-11"

    chain = move.family.get("/moves/{move.id}/receipts?tag=A-2")
    expect chain.int_at("items.size") == 2 and chain.int_at("items.0.voided_by") == 1
    expect not chain.json_at("items.1").contains("voided_by")
  })
}

test "voiding a hand-over that never happened puts a loss back on the mover before" {
  with_server(() => {
    move = new_move("Ito", allowance_lb: 150)
    load = move.book("main", "Vault")
    expect load.list(["A-1", "A-2"]).status() == 201
    pickup_id = load.sign(["A-1", "A-2"], "2026-01-01").int_at("id")
    hand_over_id = move.hand_over(load, "Atlas").sign(["A-2"], "2026-01-20").int_at("id")
    expect refusal(move.void_receipt(pickup_id)) == "409 not_latest"

    delivery_id = move.deliver(load, ["A-1"], "2026-02-01").int_at("id")
    expect move.item("A-2").status == "missing" and move.item("A-2").last_mover_name == "Atlas"
    expect refusal(move.void_receipt(hand_over_id)) == "409 declared_missing A-2"
    expect refusal(move.void_receipt(pickup_id)) == "409 not_latest"

    expect move.void(delivery_id).status() == 204
    expect move.void_receipt(hand_over_id).status() == 204
    expect move.deliver(load, ["A-1"], "2026-02-01").status() == 201
    lost = move.item("A-2")
    expect lost.status == "missing" and lost.claim_due_on == "2026-07-31"
    expect lost.last_mover_name == "Vault" and lost.last_signed_on == "2026-01-01"
    expect refusal(move.void_receipt(pickup_id)) == "409 already_delivered A-1"
  })
}

test "goods that a storage mover signed for by mistake aren't stored once that's voided" {
  with_server(() => {
    move = new_move("Ito", allowance_lb: 150)
    (stored, load) = (move.book("storage", "Vault"), move.book("main", "Atlas"))
    expect stored.list(["N-1", "N-2"]).status() == 201
    expect move.void_receipt(stored.sign(["N-1", "N-2"], "2022-01-01").int_at("id")).status() == 204

    expect move.transfer(load, ["N-1"]).status() == 204
    expect move.officer.delete("/shipments/{stored.id}/items/N-2").status() == 204
    expect move.summary().json_at("weight")
      == `{"total_lb":100,"exempt_lb":0,"counted_lb":100,"excess_lb":0}`
    expect move.family.get("/moves/{move.id}/strikes").int_at("items.size") == 1
    expect move.family.get("/moves/{move.id}/receipts").json_at("items.0.tags") == `["N-1","N-2"]`
  })
}

test "when voidings race a hand-over and a loss, the latest unvoided receipt names the mover" {
  with_server(() => {
    move = new_move("Ito")
    load = move.hand_over(move.ship("main", "Vault", ["A-1"]), "Atlas")
    receipt_id = load.sign(["A-1"], "2026-01-01").int_at("id")
    onward = move.hand_over(load, "Local")
    first = each(0..4)
    replies = tasks.map_index(4, i => match (i + first) % 4 {
      0 | 1 => ("void", move.void_receipt(receipt_id).status())
      2 => ("sign", onward.sign(["A-1"], "2026-01-02").status())
      else => ("lose", move.deliver(load, [], "2026-01-03").status())
    })

    expect replies.all(((_, status)) => status is 201 | 204 | 409) and replies.has(("lose", 201))
    voidings = replies.count(reply => reply == ("void", 204))
    expect move.family.get("/moves/{move.id}/receipts").body.count("voided_by") == voidings
    expect move.item("A-1").last_mover_name
      == if replies.has(("sign", 201)) {
        "Local"
      } else if voidings == 1 {
        "Vault"
      } else {
        "Atlas"
      }
  })
}

test "when a storage receipt races a transfer to the main load, only one of them stands" {
  with_server(() => {
    move = new_move("Ito")
    (stored, load) = (move.book("storage", "Vault"), move.book("main", "Atlas"))
    expect stored.list(["N-1"]).status() == 201
    first = each(0..2)
    statuses = tasks.map_index(2, i => if i == first {
      stored.sign(["N-1"], "2022-01-01").status()
    } else {
      move.transfer(load, ["N-1"]).status()
    })

    expect statuses.sorted() is [201, 409] | [204, 409]
    expect move.item("N-1").shipment_id == if statuses.has(201) { stored.id } else { load.id }
  })
}
