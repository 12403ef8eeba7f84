import keys
import tasks
import server/scenarios { Reply, move_clock }
import /src/core/item { ShipmentKind }
import /src/scene { Party, TestMove, TestShipment, add_party, new_move, outcome, with_server }

with scenarios
with keys.Keys, keys.KeyChecks = scene.fake_keys()

test "three shipments share one allowance, and work equipment is left out" {
  with_server(() => {
    move = new_move("Ito")
    expect move.book("urgent", "Airlift").list(["AIR-1", "AIR-2"]).status() == 201
    expect move.book("storage", "Vault").list(["NTS-1"], weight_lb: 700).status() == 201
    load = move.book("main", "Atlas")
    expect load.list(["RED-1", "RED-2"], weight_lb: 250).status() == 201
    expect move.summary().int_at("weight.excess_lb") == 400

    marked = load.mover.patch(load.line_path("red-02"), `{"is_work_equipment":true}`)
    expect marked.status() == 204
    expect move.summary().json_at("weight")
      == `{"total_lb":1400,"exempt_lb":250,"counted_lb":1150,"excess_lb":150}`
    expect move.summary().int_at("items.awaiting_pickup") == 5
  })
}

test "a tag is listed once in a move, however it's spelled, and a refused list saves nothing" {
  with_server(() => {
    move = new_move("Ito")
    (stored, load) = (move.book("storage", "Vault"), move.book("main", "Atlas"))
    expect stored.list(["NTS-1"]).status() == 201
    expect outcome(load.list(["RED-1", "nts-001"])) == "409 tag_taken NTS-1"
    expect outcome(load.list(["RED-1", "RED-1"])) == "409 tag_taken RED-1"
    expect move.summary().int_at("weight.total_lb") == 100
    expect new_move("Diaz").book("storage", "Vault").list(["NTS-1"]).status() == 201
  })
}

test "a shipment from storage takes no new inventory" {
  with_server(() => {
    release = new_move("Ito").book("from_storage", "Local")
    expect outcome(release.list(["NEW-1"])) == "409 already_weighed"
  })
}

test "an inventory needs real tags and weights" {
  with_server(() => {
    load = new_move("Ito").book("main", "Atlas")
    for weight_lb in [-1, 0, 1_000_001] { expect load.list(["RED-1"], weight_lb).status() == 400 }
    expect load.list(["sofa"]).status() == 400 and load.list([]).status() == 400
  })
}

test "a description has up to 200 characters and isn't blank, as it's listed or corrected" {
  with_server(() => {
    move = new_move("Ito", allowance_lb: 500)
    load = move.book("main", "Atlas")
    (longest, unfit) = ("é".repeat(200), [" ", "é".repeat(201)])
    for description in unfit {
      expect outcome(list_described(load, description)) == "400 items[0].description"
    }

    expect list_described(load, longest).status() == 201

    path = load.line_path("A-1")
    for description in unfit {
      patch = json.object().put("description", description).finish()
      expect outcome(load.mover.patch(path, patch)) == "400 description"
    }

    expect load.mover.patch(path, `{"weight_lb":120}`).status() == 204
    expect move.item("A-1").description == longest and move.item("A-1").weight_lb == 120
  })
}

fn list_described(shipment: TestShipment, description: Str) -> Reply {
  line = json.object().put("tag", "A-1").put("description", description).put("weight_lb", 100)
  shipment.mover.post("/shipments/{shipment.id}/items", `{"items":[` + line.finish() + "]}")
}

test "a mover strikes its own lines, and can't reach another mover's" {
  with_server(() => {
    move = new_move("Ito")
    (stored, load) = (move.book("storage", "Vault"), move.book("main", "Atlas"))
    expect stored.list(["NTS-1"]).status() == 201 and load.list(["RED-1", "RED-2"]).status() == 201
    for path in [stored.line_path("NTS-1"), load.line_path("NTS-1")] {
      expect load.mover.delete(path).status() == 404
      expect load.mover.patch(path, `{"weight_lb":1}`).status() == 404
    }

    expect load.mover.delete(load.line_path("RED-1")).status() == 204
    listed = load.mover.get("/shipments/{load.id}/items")
    expect listed.int_at("items.size") == 1 and listed.text_at("items.0.tag") == "RED-2"
  })
}

test "goods leave storage years apart, with one weight and each delivery's own deadline" {
  with_server(() => {
    move = new_move("Ito")
    load = move.ship("main", "Atlas", ["RED-1"])
    _ = move.ship("storage", "Vault", ["NTS-1", "NTS-2", "NTS-3"])
    expect move.deliver(load, ["RED-1"], "2023-07-01").status() == 201

    first = move.book("from_storage", "Local")
    expect move.transfer(first, ["NTS-1", "NTS-2"]).status() == 204
    expect first.sign(["NTS-1"], "2024-12-30").status() == 201
    expect move.summary().int_at("weight.counted_lb") == 400
    expect move.deliver(first, ["NTS-1"], "2025-01-01").status() == 201
    expect move.item("NTS-3").status == "in_care"

    second = move.book("from_storage", "Coastal")
    expect move.transfer(second, ["NTS-3"]).status() == 204
    expect second.sign(["NTS-3"], "2026-12-30").status() == 201
    expect move.deliver(second, [], "2027-01-01").status() == 201

    expect move.summary().int_at("weight.counted_lb") == 400
    (lost_in_storage, lost_on_road) = (move.item("NTS-2"), move.item("NTS-3"))
    expect lost_in_storage.last_mover_name == "Vault"
      and lost_in_storage.claim_due_on == "2025-06-30"
    expect lost_on_road.last_mover_name == "Coastal" and lost_on_road.claim_due_on == "2027-06-30"
  })
}

test "a transfer can't restart a claim period, or join a shipment that has been delivered" {
  with_server(() => {
    move = new_move("Ito")
    load = move.ship("main", "Atlas", ["RED-1", "RED-2"])
    stored = move.ship("storage", "Vault", ["NTS-1"])
    expect move.deliver(load, ["RED-1"], "2027-01-01").status() == 201
    expect outcome(move.transfer(stored, ["RED-1"])) == "409 already_delivered RED-1"
    expect outcome(move.transfer(stored, ["RED-2"])) == "409 declared_missing RED-2"
    expect outcome(move.transfer(stored, ["RED-3"])) == "409 unknown_tag RED-3"
    expect outcome(move.transfer(load, ["NTS-1"])) == "409 shipment_delivered"
  })
}

test "a missing item can't be struck, even if no mover signed for it" {
  with_server(() => {
    move = new_move("Ito")
    load = move.ship("main", "Atlas", ["RED-1"])
    expect load.list(["RED-2"]).status() == 201
    expect move.deliver(load, ["RED-1"], "2027-01-01").status() == 201

    path = load.line_path("RED-2")
    expect load.mover.delete(path).status() == 403
    expect outcome(move.officer.delete(path)) == "409 declared_missing RED-2"
    expect move.officer.get("/missing-items").text_at("items.0.tag") == "RED-2"
  })
}

test "when two movers list one tag at once, only one of them gets it" {
  with_server(() => {
    move = new_move("Ito")
    shipments = [move.book("storage", "Vault"), move.book("main", "Atlas")]
    first = each(0..2)
    replies = tasks.map_index(2, i => {
      shipment = shipments[(i + first) % 2]
      (shipment.list(["RED-1"]).status(), shipment.id)
    })

    [(201, winner_id), (409, _)] = replies.sorted() else panic("exactly one has to be refused")
    expect move.items().map(item => item.shipment_id) == [winner_id]
  })
}

test "a strike that races a delivery comes before it, or leaves the item missing" {
  with_server(() => {
    move = new_move("Ito")
    load = move.ship("main", "Atlas", ["RED-1"])
    expect load.list(["RED-2"]).status() == 201
    first = each(0..2)
    statuses = tasks.map_index(2, i => if i == first {
      move.deliver(load, ["RED-1"], "2027-01-01").status()
    } else {
      move.officer.delete(load.line_path("RED-2")).status()
    })

    expect statuses.sorted() is [201, 204] | [201, 409]
    expect move.summary().int_at("items.missing") == if statuses.has(204) { 0 } else { 1 }
  })
}

test "stored goods can't join an urgent or main shipment, where they could be listed again" {
  with_server(() => {
    move = new_move("Ito", allowance_lb: 150)
    (stored, load) = (move.book("storage", "Vault"), move.book("main", "Atlas"))
    (release, urgent) = (move.book("from_storage", "Local"), move.book("urgent", "Airlift"))
    expect stored.list(["N-1", "N-2"]).status() == 201
    expect stored.sign(["N-1"], "2022-01-01").status() == 201
    weight = `{"total_lb":200,"exempt_lb":0,"counted_lb":200,"excess_lb":50}`

    expect outcome(move.transfer(load, ["N-1", "N-2"])) == "409 stored_goods N-1"
    expect move.items().map(item => item.shipment_id) == [stored.id, stored.id]
    expect move.summary().json_at("weight") == weight

    expect move.transfer(load, ["N-2"]).status() == 204
    expect move.transfer(release, ["N-1"]).status() == 204
    expect outcome(move.transfer(urgent, ["N-1"])) == "409 stored_goods N-1"
    expect move.items().map(item => item.shipment_id) == [release.id, load.id]
    expect move.summary().json_at("weight") == weight
  })
}

// Each kind of shipment, with a mover who signs for an item and one who doesn't. Each has a new
// mover, unless `only_mover` has them all.
fn book_stops(move: TestMove, only_mover: Party?) -> List<Stop> {
  ShipmentKind.all.flat_map(kind => [true, false].map(signs => {
    mover = only_mover else add_party(kind.name, "mover")
    Stop { kind, signs, shipment: move.book_with(kind.name, mover) }
  }))
}

data Stop { kind: ShipmentKind, signs: Bool, shipment: TestShipment }

fn travel(move: TestMove, tag: Str, journey: [Stop]) {
  var is_stored = false, holder_id: Int? = none
  for Stop { kind, signs, shipment } in journey {
    reply = move.transfer(shipment, [tag])
    if is_stored and kind is :urgent | :main {
      expect outcome(reply) == "409 stored_goods {tag}"
      continue
    }

    expect reply.status() == 204
    if not signs { continue }

    // A warehouse can take in whatever it's sent. Elsewhere, only a change of hands is signed for.
    is_taken = kind == :storage or holder_id != shipment.mover_id
    expect outcome(shipment.sign([tag], "2026-01-01"))
      == if is_taken { "201" } else { "409 already_signed {tag}" }
    holder_id = shipment.mover_id
    if kind == :storage { is_stored = true }
  }
}

test "no journey takes stored goods to an urgent or main shipment, and any other is allowed" {
  set_time_limit(120s)
  with_server(() => {
    move = new_move("Ito")
    origin = move.book("main", "Atlas")
    only_mover = if each(false, true) { some(add_party("Coast", "mover")) } else { none }
    (firsts, seconds) = (book_stops(move, only_mover), book_stops(move, only_mover))
    ends = book_stops(move, only_mover).filter(stop => not stop.signs)
    for i, first in firsts {
      for j, second in seconds {
        tag = "A{i}-{j}"
        expect origin.list([tag]).status() == 201
        travel(move, tag, [copy first, copy second] + ends)
      }
    }
  })
}

test "a transfer's other faults come before stored goods, whichever tag has them" {
  with_server(() => {
    move = new_move("Ito")
    _ = move.ship("storage", "Vault", ["N-1", "N-2", "N-3"])
    (release, load) = (move.book("from_storage", "Local"), move.ship("main", "Atlas", ["A-1"]))
    expect move.transfer(release, ["N-2", "N-3"]).status() == 204
    expect move.deliver(release, ["N-2"], "2027-01-01").status() == 201

    expect outcome(move.transfer(load, ["N-1", "N-2"])) == "409 already_delivered N-2"
    expect outcome(move.transfer(load, ["N-1", "N-3"])) == "409 declared_missing N-3"
    expect outcome(move.transfer(load, ["N-1", "N-4"])) == "409 unknown_tag N-4"
    expect move.deliver(load, ["A-1"], "2027-01-01").status() == 201
    expect outcome(move.transfer(load, ["N-1"])) == "409 shipment_delivered"
  })
}

test "each strike stays on record as the line stood, with who struck it" {
  with_server(() => {
    move = new_move("Ito", allowance_lb: 150)
    load = move.book("main", "Atlas")
    (items, strikes) = ("/shipments/{load.id}/items", "/moves/{move.id}/strikes")
    bicycle = `{"items":[{"tag":"A-2","description":"Bicycle","weight_lb":100}]}`
    radio =
      `{"items":[{"tag":"A-2","description":"Radio","weight_lb":30,"is_work_equipment":true}]}`
    expect load.list(["A-1"]).status() == 201 and load.mover.post(items, bicycle).status() == 201
    expect load.mover.delete(load.line_path("A-2")).status() == 204
    expect load.mover.post(items, radio).status() == 201
    expect move.officer.delete(load.line_path("A-2")).status() == 204
    expect load.sign(["A-1"], "2026-01-01").status() == 201
    expect outcome(move.officer.delete(load.line_path("A-1"))) == "409 signed_for A-1"

    by_atlas = `{"tag":"A-2","shipment_id":1,"description":"Bicycle","weight_lb":100,`
      + `"is_work_equipment":false,"struck_by":3,"struck_on":"2027-03-01"}`
    by_officer = `{"tag":"A-2","shipment_id":1,"description":"Radio","weight_lb":30,`
      + `"is_work_equipment":true,"struck_by":1,"struck_on":"2027-03-01"}`
    for client in [move.family, move.officer] {
      expect client.get(strikes).json_at("items") == "[{by_atlas},{by_officer}]"
      first = client.get("{strikes}?limit=1")
      second = client.get("{strikes}?limit=1&after={first.text_at("next")}")
      expect first.json_at("items") == "[{by_atlas}]"
        and second.json_at("items") == "[{by_officer}]"
    }

    other = new_move("Diaz")
    expect other.family.get(strikes).status() == 404 and load.mover.get(strikes).status() == 403
    expect other.officer.get("/moves/{other.id}/strikes").int_at("items.size") == 0
    expect move.items().size == 1 and move.summary().int_at("weight.total_lb") == 100
  })
}

test "a strike is dated in UTC" {
  with_server(() => {
    move = new_move("Ito")
    load = move.book("main", "Atlas")
    expect load.list(["A-1", "A-2"]).status() == 201
    for (tag, delay) in [("A-1", 14h + 55m), ("A-2", 5m)] {
      move_clock(delay)
      expect load.mover.delete(load.line_path(tag)).status() == 204
    }

    strikes = move.family.get("/moves/{move.id}/strikes")
    expect strikes.text_at("items.0.struck_on") == "2027-03-01"
    expect strikes.text_at("items.1.struck_on") == "2027-03-02"
  })
}

test "when a mover and an officer strike an item at once, the record names the one who did" {
  with_server(() => {
    move = new_move("Ito")
    load = move.book("main", "Atlas")
    expect load.list(["A-1"]).status() == 201
    parties = [
      scene.add_party("Reyes", "officer"),
      scene.Party { id: load.mover_id, client: load.mover },
    ]
    first = each(0..2)
    replies = tasks.map_index(2, i => {
      party = parties[(i + first) % 2]
      (party.client.delete(load.line_path("A-1")).status(), party.id)
    })

    [(204, winner_id), (404, _)] = replies.sorted() else panic("exactly one has to be refused")
    strikes = move.family.get("/moves/{move.id}/strikes")
    expect strikes.int_at("items.size") == 1 and strikes.int_at("items.0.struck_by") == winner_id
  })
}

// ## An officer's corrections

fn expect_left_to_officer(shipment: TestShipment, tag: Str) {
  path = shipment.line_path(tag)
  for patch in [`{"is_work_equipment":true}`, `{"weight_lb":1}`, `{"weight_lb":0}`] {
    expect outcome(shipment.mover.patch(path, patch)) == "403 officer_only"
  }

  expect outcome(shipment.mover.delete(path)) == "403 officer_only"
}

test "a mover can't undo an officer's correction, but may sign for the item" {
  with_server(() => {
    (move, atlas) = (new_move("Ito", allowance_lb: 500), add_party("Atlas", "mover"))
    (load, urgent) = (move.book_with("main", atlas), move.book_with("urgent", atlas))
    expect load.list(["A-1"], weight_lb: 900, is_work_equipment: true).status() == 201
    expect load.list(["A-2"]).status() == 201
    expect move.officer.patch(load.line_path("A-1"), `{"is_work_equipment":false}`).status() == 204
    expect move.summary().int_at("weight.excess_lb") == 500
    expect_left_to_officer(load, "A-1")
    expect move.transfer(urgent, ["A-1"]).status() == 204
    expect_left_to_officer(urgent, "A-1")

    for client in [atlas.client, move.officer] {
      expect client.patch(load.line_path("A-2"), `{"weight_lb":150}`).status() == 204
    }

    expect_left_to_officer(load, "A-2")
    expect load.sign(["A-2"], "2026-11-28").status() == 201
    expect move.summary().int_at("weight.excess_lb") == 550

    expect move.officer.delete(urgent.line_path("A-1")).status() == 204
    expect load.list(["A-1"], weight_lb: 200).status() == 201
    expect atlas.client.patch(load.line_path("A-1"), `{"weight_lb":300}`).status() == 204
    expect move.summary().int_at("weight.counted_lb") == 450
  })
}

test "an officer's correction counts if it's accepted, even if it's empty" {
  with_server(() => {
    move = new_move("Ito")
    load = move.book("main", "Atlas")
    expect load.list(["A-1"]).status() == 201
    path = load.line_path("A-1")
    expect move.officer.patch(path, `{"weight_lb":0}`).status() == 400
    expect load.mover.patch(path, `{"weight_lb":5}`).status() == 204
    expect move.officer.patch(path, `{}`).status() == 204
    expect_left_to_officer(load, "A-1")

    // Nor does the line go back to a mover when its shipment changes hands.
    expect_left_to_officer(move.hand_over(load, "Local"), "A-1")
  })
}

test "when a mover's edit races an officer's correction, it comes first or is refused" {
  with_server(() => {
    move = new_move("Ito")
    load = move.book("main", "Atlas")
    expect load.list(["A-1"]).status() == 201
    path = load.line_path("A-1")
    first = each(0..2)
    is_strike = each(false, true)
    replies = tasks.map_index(2, i => if i == first {
      outcome(move.officer.patch(path, `{"weight_lb":900}`))
    } else if is_strike {
      outcome(load.mover.delete(path))
    } else {
      outcome(load.mover.patch(path, `{"weight_lb":1}`))
    })

    expect replies[1 - first] is "204" | "403 officer_only"
    is_struck = is_strike and replies[1 - first] == "204"
    expect replies[first].starts_with(if is_struck { "404" } else { "204" })
    expect move.summary().int_at("weight.counted_lb") == if is_struck { 0 } else { 900 }
  })
}

test "a mover's edit is refused for a pickup, then for an officer's correction, then for its body" {
  with_server(() => {
    move = new_move("Ito", allowance_lb: 500)
    load = move.book("main", "Atlas")
    expect load.list(["A-1", "A-2", "A-3"]).status() == 201
    for tag in ["A-1", "A-2"] {
      expect move.officer.patch(load.line_path(tag), `{"weight_lb":150}`).status() == 204
    }

    expect load.sign(["A-2", "A-3"], "2026-11-01").status() == 201

    weightless = `{"weight_lb":0}`
    for (tag, message) in [
      ("A-1", "An officer has corrected this item, so only an officer can change it."),
      ("A-2", "Only an officer can change this item now."),
      ("A-3", "Only an officer can change this item now."),
    ] {
      path = load.line_path(tag)
      for reply in [load.mover.patch(path, weightless), load.mover.delete(path)] {
        expect outcome(reply) == "403 officer_only" and reply.text_at("error") == message
      }
    }

    unlisted = load.line_path("Z-9")
    expect load.mover.patch(unlisted, weightless).status() == 404
    expect load.mover.delete(unlisted).status() == 404
    expect outcome(move.officer.patch(load.line_path("A-3"), weightless)) == "400 weight_lb"
    expect move.summary().int_at("weight.counted_lb") == 400
  })
}
