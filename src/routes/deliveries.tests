import keys
import tasks
import server/scenarios
import /src/scene { TestMove, TestShipment, new_move, outcome, with_server }

with scenarios
with keys.Keys, keys.KeyChecks = scene.fake_keys()

test "a second delivery finds an item, and leaves the others' deadline alone" {
  with_server(() => {
    move = new_move("Ito")
    load = move.ship("main", "Atlas", ["RED-1", "RED-2", "RED-3"])
    expect move.deliver(load, ["red-001"], "2027-01-01").status() == 201
    expect move.item("RED-2").claim_due_on == "2027-06-30"

    expect move.deliver(load, ["RED-2"], "2027-02-01").status() == 201
    expect move.item("RED-2").status == "delivered" and move.item("RED-2").claim_due_on is none
    expect move.item("RED-3").status == "missing"
      and move.item("RED-3").claim_due_on == "2027-06-30"
    expect move.officer.get("/moves/{move.id}/deliveries").text_at("items.1.tags.0") == "RED-2"
  })
}

test "a refused delivery declares nothing missing" {
  with_server(() => {
    move = new_move("Ito")
    (load, stored) =
      (move.ship("main", "Atlas", ["RED-1", "RED-2"]), move.ship("storage", "Vault", ["NTS-1"]))
    mistyped = move.deliver(load, ["RED-1", "RED-22"], "2027-01-01")
    expect outcome(mistyped) == "409 unknown_tag RED-22"
    expect outcome(move.deliver(load, ["RED-1"], "9999-12-31")) == "400 future_date"
    expect outcome(move.deliver(stored, [], "2027-01-01")) == "409 in_storage"
    expect move.summary().int_at("items.in_care") == 3
    expect move.family.get("/moves/{move.id}/deliveries").int_at("items.size") == 0
  })
}

test "a mover can't add to a delivered shipment, or sign a loss away" {
  with_server(() => {
    move = new_move("Ito")
    load = move.ship("main", "Atlas", ["RED-1", "RED-2"])
    expect move.deliver(load, ["RED-1"], "2027-01-01").status() == 201
    onward = move.hand_over(load, "Local")
    expect outcome(onward.list(["RED-3"])) == "409 shipment_delivered"
    expect outcome(onward.sign(["RED-1"], "2027-01-02")) == "409 already_delivered RED-1"
    expect outcome(onward.sign(["RED-2"], "2027-01-02")) == "409 declared_missing RED-2"
  })
}

test "when several parties act on a shipment at once, each item is accounted for once" {
  with_server(() => {
    move = new_move("Ito")
    load = move.hand_over(move.ship("main", "Atlas", ["RED-1", "RED-2"]), "Local")
    first = each(0..4)
    replies = tasks.map_index(4, i => match (i + first) % 4 {
      0 | 1 => ("deliver", move.deliver(load, ["RED-1"], "2027-01-01").status())
      2 => ("list", load.list(["RED-3"]).status())
      else => ("sign", load.sign(["RED-2"], "2027-01-01").status())
    })

    expect replies.all(((_, status)) => status is 201 | 409)
    expect replies.count(reply => reply == ("deliver", 201)) == 1
    expect move.summary().int_at("items.missing") == if replies.has(("list", 201)) { 2 } else { 1 }
    expect replies.has(("sign", 201)) and move.item("RED-2").last_mover_name == "Local"
  })
}

test "a retry doesn't sign twice, even if a reply is lost" {
  set_time_limit(120s)
  with_server(() => {
    opened = new_move("Ito")
    load = opened.ship("main", "Atlas", ["RED-1", "RED-2"])
    move = TestMove { ..copy opened, family: opened.family.with_header("idempotency-key", "k") }
    _ = simulate(only: [:lost_reply], () => move.deliver(load, ["RED-1"], "2027-01-01"))
    expect move.deliver(load, ["RED-1"], "2027-01-01").status() == 201
    expect move.officer.get("/moves/{move.id}/deliveries").int_at("items.size") == 1
    expect move.items().map(item => item.status) == ["delivered", "missing"]
  })
}

test "an officer voids a mistaken delivery, and the family signs again" {
  with_server(() => {
    move = new_move("Ito")
    load = move.ship("main", "Atlas", ["RED-1", "RED-2"])
    wrong_id = move.deliver(load, ["RED-2"], "2026-01-01").int_at("id")
    expect move.family.post("/moves/{move.id}/deliveries/{wrong_id}/void", "").status() == 403
    expect move.void_delivery(wrong_id).status() == 204
    expect move.summary().int_at("items.in_care") == 2
    expect load.list(["RED-3"]).status() == 201

    expect move.deliver(load, ["RED-1"], "2027-01-01").status() == 201
    expect outcome(move.void_delivery(wrong_id)) == "409 not_latest"
    expect move.item("RED-2").claim_due_on == "2027-06-30"
    record = move.family.get("/moves/{move.id}/deliveries")
    expect record.int_at("items.size") == 2 and record.int_at("items.0.voided_by") == 1
  })
}

test "voiding a later delivery leaves its items missing since the first" {
  with_server(() => {
    move = new_move("Ito")
    load = move.ship("main", "Atlas", ["RED-1", "RED-2"])
    first_id = move.deliver(load, ["RED-1"], "2027-01-01").int_at("id")
    second_id = move.deliver(load, ["RED-2"], "2027-02-01").int_at("id")
    expect outcome(move.void_delivery(first_id)) == "409 not_latest"
    expect move.void_delivery(second_id).status() == 204
    expect move.item("RED-2").claim_due_on == "2027-06-30"
  })
}

test "a mover can't strike a lost item while its delivery is being entered again" {
  with_server(() => {
    move = new_move("Ito")
    load = move.ship("main", "Atlas", ["RED-1"])
    expect load.list(["RED-2"]).status() == 201
    expect move.void_delivery(move.deliver(load, ["RED-1"], "2026-01-01").int_at("id")).status()
      == 204

    expect load.mover.delete(load.line_path("RED-2")).status() == 403
    expect move.deliver(load, ["RED-1"], "2027-01-01").status() == 201
    expect move.item("RED-2").claim_due_on == "2027-06-30"
  })
}

test "voiding a delivery and signing it again gives the same losses, whatever a mover edits" {
  with_server(() => {
    move = new_move("Ito")
    var load = move.ship("main", "Atlas", ["RED-1", "RED-2"])
    expect load.list(["RED-3", "RED-4"]).status() == 201
    came: List<Str> = if each(true, false) { ["RED-1", "RED-3"] } else { [] }
    delivery_id = move.deliver(load, came, "2027-01-01").int_at("id")
    reported = move.items()

    expect move.void_delivery(delivery_id).status() == 204
    if each(false, true) { load = move.hand_over(load, "Local") }
    for item in reported {
      path = load.line_path(item.tag)
      _ = load.mover.patch(path, `{"description":"Rags","weight_lb":1,"is_work_equipment":true}`)
      _ = load.mover.delete(path)
      _ = load.list([item.tag], weight_lb: 1)
    }

    expect move.deliver(load, came, "2027-01-01").status() == 201
    expect move.items() == reported
  })
}

test "a family reports the loss of a shipment whose mover signed for nothing" {
  with_server(() => {
    move = new_move("Ito", allowance_lb: 150)
    urgent = move.book("urgent", "Atlas")
    expect outcome(move.deliver(urgent, [], "2026-02-01")) == "409 nothing_to_deliver"
    expect urgent.list(["A-1", "A-2"]).status() == 201

    report = move.deliver(urgent, [], "2026-02-01")
    expect report.status() == 201
    for item in [move.item("A-1"), move.item("A-2")] {
      expect item.status == "missing" and item.claim_due_on == "2026-07-31"
      expect item.last_mover_id is none and item.last_mover_name is none
    }

    expect outcome(move.deliver(urgent, [], "2026-02-01")) == "409 nothing_to_deliver"
    expect move.void_delivery(report.int_at("id")).status() == 204
    expect move.items().map(item => item.status) == ["awaiting_pickup", "awaiting_pickup"]
  })
}

test "an item that joined a shipment after it arrived is freed from that delivery's deadline" {
  with_server(() => {
    move = new_move("Ito")
    (urgent, load) =
      (move.ship("urgent", "Airlift", ["AIR-1"]), move.ship("main", "Atlas", ["RED-1"]))
    expect move.transfer(urgent, ["RED-1"]).status() == 204
    delivery_id = move.deliver(urgent, ["AIR-1"], "2025-01-01").int_at("id")
    expect move.item("RED-1").claim_due_on == "2025-06-30"

    expect move.void_delivery(delivery_id).status() == 204
      and move.transfer(load, ["RED-1"]).status() == 204
    expect move.deliver(urgent, ["AIR-1"], "2025-01-01").status() == 201
    expect move.items().map(item => item.status) == ["delivered", "in_care"]
  })
}

test "no paper is dated before 1980" {
  with_server(() => {
    move = new_move("Ito", allowance_lb: 500)
    (load, stored) = (move.book("main", "Atlas"), move.book("storage", "Vault"))
    expect load.list(["A-1", "A-2"]).status() == 201
    for day in ["0026-12-01", "1979-12-31"] {
      for reply in [
        move.deliver(load, ["A-1"], day),
        move.deliver(load, ["Z-9"], day),
        move.deliver(stored, [], day),
        load.sign(["A-1"], day),
        load.sign([], day),
      ] {
        expect outcome(reply) == "400 ancient_date"
      }

      expect TestShipment { ..copy load, id: stored.id }.sign(["A-1"], day).status() == 404
    }

    expect move.summary().int_at("items.awaiting_pickup") == 2
    expect load.sign(["A-1", "A-2"], "1980-01-01").status() == 201
    expect move.deliver(load, ["A-1"], "2026-12-01").status() == 201
    expect move.item("A-2").status == "missing" and move.item("A-2").claim_due_on == "2027-05-30"
  })
}

test "whichever digit of the year slips, a paper is taken only if it's from 1980 to today" {
  set_time_limit(120s)
  with_server(() => {
    move = new_move("Ito")
    load = move.book("main", "Atlas")
    expect load.list(["A-1"]).status() == 201
    meant = each(1986, 2026)
    for place in [1, 10, 100, 1000] {
      for digit in 0..10 {
        year = meant + (digit - meant / place % 10) * place
        day = "{year.zero_pad(4)}-12-01"
        (receipt, delivery) = (load.sign(["A-1"], day), move.deliver(load, [], day))
        answer = match year {
          0..=1979 => "400 ancient_date"
          1980..=2026 => "201"
          else => "400 future_date"
        }

        expect outcome(receipt) == answer and outcome(delivery) == answer
        if answer != "201" { continue }
        expect move.void_delivery(delivery.int_at("id")).status() == 204
        expect move.void_receipt(receipt.int_at("id")).status() == 204
      }
    }
  })
}

// ## Goods that are still in storage

// Vault listed N-1 to N-4, and signed for all but N-4. Returns the shipment that has N-1 and N-2.
fn send_for_two(move: TestMove) -> TestShipment {
  expect move.ship("storage", "Vault", ["N-1", "N-2", "N-3"]).list(["N-4"]).status() == 201
  release = move.book("from_storage", "Atlas")
  expect move.transfer(release, ["N-1", "N-2"]).status() == 204
  release
}

test "a delivery that lists something in storage is refused whole, after its other faults" {
  with_server(() => {
    move = new_move("Ito", allowance_lb: 500)
    release = send_for_two(move)
    for (tags, answer) in [
      ("N-1 n-03", "409 in_storage N-3"),
      ("N-1 N-4 N-3", "409 in_storage N-4"),
      ("N-1 N-3 Z-9", "409 unknown_tag Z-9"),
      ("N-3", "409 nothing_to_deliver"),
    ] {
      expect outcome(move.deliver(release, tags.words().list(), "2026-12-01")) == answer
    }

    expect outcome(move.deliver(release, ["N-4", "N-1"], "2023-05-31")) == "409 out_of_order N-1"
    expect move.family.get("/moves/{move.id}/deliveries").int_at("items.size") == 0
    expect move.summary().int_at("items.missing") == 0

    expect move.deliver(release, ["N-1", "N-2"], "2026-12-01").status() == 201
    expect move.items().map(item => item.status)
      == ["delivered", "delivered", "in_care", "awaiting_pickup"]
    expect move.items().all(item => item.claim_due_on is none)
  })
}

test "when a delivery races a transfer into storage, only one of them stands" {
  with_server(() => {
    move = new_move("Ito")
    (load, stored) = (move.ship("main", "Atlas", ["A-1"]), move.book("storage", "Vault"))
    _ = move.ship("urgent", "Airlift", ["B-1"])
    first = each(0..2)
    replies = tasks.map_index(2, i => if i == first {
      outcome(move.deliver(load, ["A-1", "B-1"], "2026-12-01"))
    } else {
      outcome(move.transfer(stored, ["B-1"]))
    })

    item = move.item("B-1")
    expect (item.status == "delivered") != (item.shipment_id == stored.id)
    expect replies.sorted()
      == if item.status == "delivered" {
        ["201", "409 already_delivered B-1"]
      } else {
        ["204", "409 in_storage B-1"]
      }
  })
}

test "a stored item that really came is delivered once an officer has transferred it" {
  with_server(() => {
    move = new_move("Ito", allowance_lb: 500)
    expect move.deliver(send_for_two(move), ["N-1", "N-2"], "2026-12-01").status() == 201
    second = move.book("from_storage", "Atlas")
    expect move.transfer(second, ["N-3"]).status() == 204
    expect move.book("main", "Coast").list(["A-1", "A-2"]).status() == 201
    expect move.deliver(second, ["N-3", "A-1"], "2026-12-01").status() == 201

    summary = move.summary()
    expect summary.json_at("items") == `{"awaiting_pickup":2,"in_care":0,"delivered":4,"missing":0}`
    expect summary.int_at("weight.counted_lb") == 600 and summary.int_at("weight.excess_lb") == 100
  })
}
