import keys
import tasks
import server/scenarios { Reply, TestClient, wait }
import /src/scene { TestMove, TestShipment, add_party, items_in, new_move, outcome, with_server }

with scenarios
with keys.Keys, keys.KeyChecks = scene.fake_keys()

test "an item stays with the last mover until the next signs for it" {
  with_server(() => {
    move = new_move("Ito")
    load = move.book("main", "Atlas")
    expect load.list(["RED-1", "RED-2", "RED-3"]).status() == 201
    expect load.sign(["RED-1", "red-02"], "2027-01-05").status() == 201
    expect move.hand_over(load, "Local").sign(["RED-1"], "2027-01-05").status() == 201

    expect move.item("RED-1").last_mover_name == "Local"
    expect move.item("RED-2").last_mover_name == "Atlas" and move.item("RED-2").status == "in_care"
    expect move.item("RED-3").status == "awaiting_pickup"
    expect move.officer.get("/moves/{move.id}/receipts?tag=red-1").int_at("items.size") == 2
    expect move.officer.get("/moves/{move.id}/receipts?tag=red-2").int_at("items.size") == 1
    expect load.sign(["RED-3"], "2027-01-06").status() == 404
  })
}

test "a mover signs once, and only for its own shipment's tags" {
  with_server(() => {
    move = new_move("Ito")
    _ = move.ship("storage", "Vault", ["NTS-1"])
    load = move.ship("main", "Atlas", ["RED-1"])
    expect outcome(load.sign(["NTS-1"], "2027-01-05")) == "409 unknown_tag NTS-1"
    expect outcome(load.sign(["RED-9"], "2027-01-05")) == "409 unknown_tag RED-9"
    expect outcome(load.sign(["RED-1"], "2027-01-05")) == "409 already_signed RED-1"
    expect load.sign(["RED-1", "red-01"], "2027-01-05").status() == 400
    expect outcome(load.sign([], "2027-01-05")) == "400 no_tags"
    expect move.officer.get("/moves/{move.id}/receipts").int_at("items.size") == 2
  })
}

test "a signature is no earlier than the last, and no later than today is anywhere" {
  with_server(() => {
    move = new_move("Ito")
    onward = move.hand_over(move.ship("main", "Atlas", ["RED-1"]), "Local")
    expect outcome(onward.sign(["RED-1"], "2023-05-31")) == "409 out_of_order RED-1"
    expect outcome(onward.sign(["RED-1"], "2027-03-02")) == "400 future_date"
    wait(1h)
    expect onward.sign(["RED-1"], "2027-03-02").status() == 201
  })
}

test "after pickup only an officer corrects an item, and nobody strikes it" {
  with_server(() => {
    move = new_move("Ito")
    load = move.ship("main", "Atlas", ["RED-1"])
    path = load.line_path("RED-1")
    expect load.mover.patch(path, `{"weight_lb":900}`).status() == 403
    expect load.mover.delete(path).status() == 403
    expect outcome(move.officer.delete(path)) == "409 signed_for RED-1"
    expect move.officer.patch(path, `{"weight_lb":80}`).status() == 204
    expect move.summary().int_at("weight.counted_lb") == 80
    expect move.item("RED-1").last_mover_name == "Atlas"
  })
}

test "an officer voids a receipt with a wrong date, and the true delivery sets the deadline" {
  with_server(() => {
    (move, other) = (new_move("Ito", allowance_lb: 150), new_move("Diaz"))
    load = move.book("main", "Atlas")
    expect load.list(["A-1", "A-2"]).status() == 201
    wrong_id = load.sign(["A-1", "A-2"], "2026-11-01").int_at("id")
    expect outcome(move.deliver(load, ["A-1"], "2026-03-01")) == "409 out_of_order A-1"

    for client in [load.mover, move.family] {
      expect client.post("/moves/{move.id}/receipts/{wrong_id}/void", "").status() == 403
    }

    expect other.void_receipt(wrong_id).status() == 404 and move.void_receipt(99).status() == 404
    expect move.void_receipt(wrong_id).status() == 204
    expect outcome(move.void_receipt(wrong_id)) == "409 not_latest"
    expect move.items().map(item => item.status) == ["awaiting_pickup", "awaiting_pickup"]

    path = load.line_path("A-2")
    expect outcome(load.mover.patch(path, `{"weight_lb":1}`)) == "403 officer_only"
    expect outcome(load.mover.delete(path)) == "403 officer_only"

    expect load.sign(["A-1", "A-2"], "2026-01-11").status() == 201
    expect move.deliver(load, ["A-1"], "2026-03-01").status() == 201
    lost = move.item("A-2")
    expect lost.status == "missing" and lost.claim_due_on == "2026-08-28"
    expect lost.last_mover_name == "Atlas" and lost.last_signed_on == "2026-01-11"

    chain = move.family.get("/moves/{move.id}/receipts?tag=A-2")
    expect chain.int_at("items.size") == 2 and chain.int_at("items.0.voided_by") == 1
    expect not chain.json_at("items.1").contains("voided_by")
  })
}

test "voiding a hand-over that never happened puts a loss back on the mover before" {
  with_server(() => {
    move = new_move("Ito", allowance_lb: 150)
    load = move.book("main", "Vault")
    expect load.list(["A-1", "A-2"]).status() == 201
    pickup_id = load.sign(["A-1", "A-2"], "2026-01-01").int_at("id")
    hand_over_id = move.hand_over(load, "Atlas").sign(["A-2"], "2026-01-20").int_at("id")
    expect outcome(move.void_receipt(pickup_id)) == "409 not_latest"

    delivery_id = move.deliver(load, ["A-1"], "2026-02-01").int_at("id")
    expect move.item("A-2").status == "missing" and move.item("A-2").last_mover_name == "Atlas"
    expect outcome(move.void_receipt(hand_over_id)) == "409 declared_missing A-2"
    expect outcome(move.void_receipt(pickup_id)) == "409 not_latest"

    expect move.void_delivery(delivery_id).status() == 204
    expect move.void_receipt(hand_over_id).status() == 204
    expect move.deliver(load, ["A-1"], "2026-02-01").status() == 201
    lost = move.item("A-2")
    expect lost.status == "missing" and lost.claim_due_on == "2026-07-31"
    expect lost.last_mover_name == "Vault" and lost.last_signed_on == "2026-01-01"
    expect outcome(move.void_receipt(pickup_id)) == "409 already_delivered A-1"
  })
}

test "goods that a storage mover signed for by mistake aren't stored once that's voided" {
  with_server(() => {
    move = new_move("Ito", allowance_lb: 150)
    (stored, load) = (move.book("storage", "Vault"), move.book("main", "Atlas"))
    expect stored.list(["N-1", "N-2"]).status() == 201
    expect move.void_receipt(stored.sign(["N-1", "N-2"], "2022-01-01").int_at("id")).status() == 204

    expect move.transfer(load, ["N-1"]).status() == 204
    expect move.officer.delete(stored.line_path("N-2")).status() == 204
    expect move.summary().json_at("weight")
      == `{"total_lb":100,"exempt_lb":0,"counted_lb":100,"excess_lb":0}`
    expect move.family.get("/moves/{move.id}/strikes").int_at("items.size") == 1
    expect move.family.get("/moves/{move.id}/receipts").json_at("items.0.tags") == `["N-1","N-2"]`
  })
}

test "when voidings race a hand-over and a loss, the latest unvoided receipt names the mover" {
  with_server(() => {
    move = new_move("Ito")
    load = move.hand_over(move.ship("main", "Vault", ["A-1"]), "Atlas")
    receipt_id = load.sign(["A-1"], "2026-01-01").int_at("id")
    onward = move.hand_over(load, "Local")
    first = each(0..4)
    replies = tasks.map_index(4, i => match (i + first) % 4 {
      0 | 1 => ("void", move.void_receipt(receipt_id).status())
      2 => ("sign", onward.sign(["A-1"], "2026-01-02").status())
      else => ("lose", move.deliver(load, [], "2026-01-03").status())
    })

    expect replies.all(((_, status)) => status is 201 | 204 | 409) and replies.has(("lose", 201))
    voidings = replies.count(reply => reply == ("void", 204))
    expect move.family.get("/moves/{move.id}/receipts").body.count("voided_by") == voidings
    expect replies.has(("sign", 201)) and move.item("A-1").last_mover_name == "Local"
  })
}

test "when a storage receipt races a transfer to the main load, only one of them stands" {
  with_server(() => {
    move = new_move("Ito")
    (stored, load) = (move.book("storage", "Vault"), move.book("main", "Atlas"))
    expect stored.list(["N-1"]).status() == 201
    first = each(0..2)
    statuses = tasks.map_index(2, i => if i == first {
      stored.sign(["N-1"], "2022-01-01").status()
    } else {
      move.transfer(load, ["N-1"]).status()
    })

    expect statuses.sorted() is [201, 409] | [204, 409]
    expect move.item("N-1").shipment_id == if statuses.has(201) { stored.id } else { load.id }
  })
}

test "goods that a mover takes into its own warehouse are stored, until that receipt is voided" {
  with_server(() => {
    (move, atlas) = (new_move("Ito", allowance_lb: 500), add_party("Atlas", "mover"))
    (load, stored) = (move.book_with("main", atlas), move.book_with("storage", atlas))
    expect load.list(["A-1"], weight_lb: 400).status() == 201
    pickup_id = load.sign(["A-1"], "2024-01-10").int_at("id")
    expect move.transfer(stored, ["A-1"]).status() == 204

    expect outcome(stored.sign(["A-1"], "2024-01-09")) == "409 out_of_order A-1"
    intake = stored.sign(["A-1"], "2024-01-12")
    expect intake.status() == 201
    expect outcome(stored.sign(["A-1"], "2024-01-12")) == "409 already_signed A-1"
    expect move.item("A-1").status == "in_care" and move.item("A-1").last_signed_on == "2024-01-12"
    expect move.family.get("/moves/{move.id}/receipts?tag=A-1").int_at("items.size") == 2
    expect move.summary().int_at("weight.counted_lb") == 400

    (onward, release) = (move.book("main", "Coast"), move.book_with("from_storage", atlas))
    expect outcome(move.transfer(onward, ["A-1"])) == "409 stored_goods A-1"
    expect move.transfer(release, ["A-1"]).status() == 204
    expect outcome(release.sign(["A-1"], "2026-11-28")) == "409 already_signed A-1"
    expect move.summary().int_at("weight.counted_lb") == 400

    expect outcome(move.void_receipt(pickup_id)) == "409 not_latest"
    expect move.void_receipt(intake.int_at("id")).status() == 204
    expect move.item("A-1").last_mover_name == "Atlas"
    expect move.item("A-1").last_signed_on == "2024-01-10"
    expect move.transfer(onward, ["A-1"]).status() == 204
  })
}

test "a mover signs each time that goods go from one of its warehouses to the other" {
  with_server(() => {
    (move, vault) = (new_move("Ito", allowance_lb: 500), add_party("Vault", "mover"))
    (first, second) = (move.book_with("storage", vault), move.book_with("storage", vault))
    expect first.list(["N-1"]).status() == 201 and first.sign(["N-1"], "2023-06-01").status() == 201
    expect move.transfer(second, ["N-1"]).status() == 204
    expect second.sign(["N-1"], "2024-06-01").status() == 201
    expect move.transfer(first, ["N-1"]).status() == 204
    back = first.sign(["N-1"], "2025-06-01")
    expect back.status() == 201

    expect move.void_receipt(back.int_at("id")).status() == 204
    expect move.item("N-1").last_signed_on == "2024-06-01"
    expect first.sign(["N-1"], "2025-06-02").status() == 201
    expect outcome(first.sign(["N-1"], "2025-06-02")) == "409 already_signed N-1"
    expect outcome(move.transfer(move.book("main", "Coast"), ["N-1"])) == "409 stored_goods N-1"
    expect move.summary().int_at("weight.counted_lb") == 100
  })
}

// Returns the two pages of a list of two papers.
fn two_pages(client: TestClient, path: Str) -> (Reply, Reply) {
  first = client.get(path)
  second = client.get("{path}&after={first.text_at("next")}")
  expect first.int_at("items.size") == 1 and second.int_at("items.size") == 1
  expect not second.body.contains(`"next"`)
  (first, second)
}

test "receipts and deliveries come a page at a time" {
  with_server(() => {
    move = new_move("Ito", allowance_lb: 500)
    packed = move.book("main", "Vault")
    expect packed.list(["A-1", "A-2", "A-3"]).status() == 201
    expect packed.sign(["A-1", "A-2"], "2026-11-01").status() == 201
    expect packed.sign(["A-3"], "2026-11-01").status() == 201
    load = move.hand_over(packed, "Atlas")
    expect load.sign(["A-1"], "2026-11-02").status() == 201

    (pickup, hand_over) = two_pages(move.family, "/moves/{move.id}/receipts?tag=a-01&limit=1")
    expect pickup.json_at("items.0.tags") == `["A-1","A-2"]`
    expect hand_over.int_at("items.0.mover_id") == load.mover_id

    expect move.deliver(load, ["A-1"], "2026-12-01").status() == 201
    expect move.void_delivery(move.deliver(load, ["A-2"], "2026-12-02").int_at("id")).status()
      == 204
    (kept, voided) = two_pages(move.family, "/moves/{move.id}/deliveries?limit=1")
    expect kept.json_at("items.0.tags") == `["A-1"]`
    expect voided.json_at("items.0.tags") == `["A-2"]` and voided.int_at("items.0.voided_by") == 1
  })
}

// ## Receipts that are entered after the delivery

data Release { move: TestMove, stored: TestShipment, load: TestShipment, delivery_id: Int }

// Vault stored N-1 to N-4, and Atlas hasn't signed for them. Only N-1 came, on 2026-12-01.
fn new_release() -> Release {
  move = new_move("Ito")
  stored = move.ship("storage", "Vault", ["N-1", "N-2", "N-3", "N-4"])
  load = move.book("from_storage", "Atlas")
  expect move.transfer(load, ["N-1", "N-2", "N-3", "N-4"]).status() == 204
  delivery_id = move.deliver(load, ["N-1"], "2026-12-01").int_at("id")
  Release { move, stored, load, delivery_id }
}

fn signers(move: TestMove) -> Text {
  move.items().map(item => item.last_mover_name else "nobody").join(" ")
}

fn statuses_in(move: TestMove) -> Text { move.items().map(item => item.status).join(" ") }

test "a late receipt names its mover, and changes no status, deadline or weight" {
  with_server(() => {
    Release { move, stored, load, .. } = new_release()
    expect load.sign(["N-1", "n-02", "N-3"], "2026-11-28").status() == 201
    expect signers(move) == "Atlas Atlas Atlas Vault"
    expect move.items()[..3].all(item => item.last_signed_on == "2026-11-28")
    expect move.item("N-1").delivered_on == "2026-12-01"

    missing = items_in(move.officer.get("/missing-items"))
    expect missing.map(item => "{item.tag} {item.last_mover_name else "nobody"}")
      == ["N-2 Atlas", "N-3 Atlas", "N-4 Vault"]
    expect missing.all(item => item.claim_due_on == "2027-05-30")

    summary = move.summary()
    expect summary.json_at("items") == `{"awaiting_pickup":0,"in_care":0,"delivered":1,"missing":3}`
    expect summary.int_at("weight.counted_lb") == 400

    chain = move.family.get("/moves/{move.id}/receipts?tag=N-2")
    expect chain.int_at("items.size") == 2 and chain.int_at("items.0.mover_id") == stored.mover_id
    expect chain.int_at("items.1.mover_id") == load.mover_id
  })
}

test "a late receipt is dated from the item's last one to the day of the delivery" {
  with_server(() => {
    load = new_release().load
    expect outcome(load.sign(["N-2"], "2026-12-02")) == "409 declared_missing N-2"
    expect outcome(load.sign(["N-1"], "2026-12-02")) == "409 already_delivered N-1"
    expect outcome(load.sign(["N-2"], "2023-05-31")) == "409 out_of_order N-2"
    expect load.sign(["N-1", "N-2"], "2026-12-01").status() == 201
    expect outcome(load.sign(["N-2"], "2026-12-01")) == "409 already_signed N-2"
    expect outcome(load.sign(["N-2"], "2026-12-02")) == "409 declared_missing N-2"
    expect outcome(load.sign(["N-2"], "2023-05-31")) == "409 already_signed N-2"
  })
}

test "a receipt for an item that turned up is dated by the day that it should have come" {
  with_server(() => {
    Release { move, load, .. } = new_release()
    expect move.deliver(load, ["N-2"], "2026-12-20").status() == 201
    expect outcome(load.sign(["N-2"], "2026-12-10")) == "409 already_delivered N-2"
    expect load.sign(["N-2"], "2026-11-28").status() == 201
    found = move.item("N-2")
    expect found.last_mover_name == "Atlas"
    expect found.expected_on == "2026-12-01" and found.delivered_on == "2026-12-20"
  })
}

test "a late receipt comes from the assigned mover, and is refused whole" {
  with_server(() => {
    Release { move, stored, load, .. } = new_release()
    expect TestShipment { ..copy stored, id: load.id }.sign(["N-2"], "2026-11-28").status() == 404
    expect outcome(stored.sign(["N-2"], "2026-11-28")) == "409 unknown_tag N-2"
    expect outcome(load.sign(["N-2", "Z-9"], "2026-11-28")) == "409 unknown_tag Z-9"
    expect signers(move) == "Vault Vault Vault Vault"
    expect move.family.get("/moves/{move.id}/receipts").int_at("items.size") == 1
  })
}

test "a late receipt is voided only after the delivery is" {
  with_server(() => {
    Release { move, load, delivery_id, .. } = new_release()
    receipt_id = load.sign(["N-2", "N-3"], "2026-11-28").int_at("id")
    expect outcome(move.void_receipt(receipt_id)) == "409 declared_missing N-2"
    expect move.void_delivery(delivery_id).status() == 204
    expect statuses_in(move) == "in_care in_care in_care in_care"
    expect signers(move) == "Vault Atlas Atlas Vault"
    expect move.void_receipt(receipt_id).status() == 204
    expect signers(move) == "Vault Vault Vault Vault"
  })
}

test "one receipt may list an item that came with another shipment, and one that awaits pickup" {
  with_server(() => {
    move = new_move("Ito")
    (load, urgent) = (move.book("main", "Coast"), move.book("urgent", "Atlas"))
    expect load.list(["A-1", "A-2"]).status() == 201 and urgent.list(["B-1"]).status() == 201
    expect move.deliver(urgent, ["B-1", "A-1"], "2026-03-01").status() == 201
    expect outcome(load.sign(["A-1", "A-2"], "2026-03-02")) == "409 already_delivered A-1"
    expect move.item("A-2").status == "awaiting_pickup"
    expect load.sign(["A-1", "A-2"], "2026-02-20").status() == 201
    expect statuses_in(move) == "delivered in_care delivered"
    expect signers(move) == "Coast Coast nobody"
  })
}

test "an open claim keeps a late receipt out, until it's withdrawn" {
  with_server(() => {
    Release { move, load, .. } = new_release()
    expect move.file(move.family, [("N-2", 100)]).status() == 201
    expect outcome(load.sign(["N-3", "N-2"], "2026-11-28")) == "409 already_claimed N-2"
    expect outcome(load.sign(["N-2"], "2026-12-02")) == "409 declared_missing N-2"
    expect outcome(load.sign(["N-2", "Z-9"], "2026-11-28")) == "409 unknown_tag Z-9"
    expect signers(move) == "Vault Vault Vault Vault"
    expect load.sign(["N-3"], "2026-11-28").status() == 201

    expect move.withdraw(move.family, ["N-2"]).status() == 204
    expect load.sign(["N-2"], "2026-11-28").status() == 201
    expect move.file(move.family, [("N-2", 100)]).status() == 201
    expect move.claims().map(seen => "{seen.status} {seen.mover_name else "nobody"}")
      == ["withdrawn Vault", "open Atlas"]
  })
}

test "a recovered claim keeps a late receipt out too, since it may reopen" {
  with_server(() => {
    Release { move, load, .. } = new_release()
    expect move.file(move.family, [("N-2", 100)]).status() == 201
    found_id = move.deliver(load, ["N-2"], "2026-12-20").int_at("id")
    expect outcome(load.sign(["N-2"], "2026-11-28")) == "409 already_claimed N-2"
    expect move.void_delivery(found_id).status() == 204
    expect move.claims()[0].status == "open" and move.claims()[0].mover_name == "Vault"
    expect move.item("N-2").last_mover_name == "Vault"
  })
}

test "a settled claim lets a late receipt in, and stays as it was" {
  with_server(() => {
    Release { move, load, .. } = new_release()
    expect move.file(move.family, [("N-2", 100), ("N-3", 100), ("N-4", 100)]).status() == 201
    expect move.settle(move.officer, [("N-2", 100), ("N-3", 0)]).status() == 204
    claims = move.claims()
    expect outcome(load.sign(["N-2", "N-3", "N-4"], "2026-11-28")) == "409 already_claimed N-4"
    expect load.sign(["N-2", "N-3"], "2026-11-28").status() == 201
    expect signers(move) == "Vault Atlas Atlas Vault" and move.claims() == claims
  })
}

test "when a late receipt races a filing, the claim names whoever has last signed" {
  with_server(() => {
    Release { move, load, .. } = new_release()
    first = each(0..2)
    replies = tasks.map_index(2, i => if i == first {
      outcome(load.sign(["N-2"], "2026-11-28"))
    } else {
      outcome(move.file(move.family, [("N-2", 100)]))
    })

    signer = move.item("N-2").last_mover_name
    expect replies[first] == if signer == "Atlas" { "201" } else { "409 already_claimed N-2" }
    expect replies[1 - first] == "201" and move.claims()[0].mover_name == signer
  })
}
