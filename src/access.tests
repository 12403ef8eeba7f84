import server/access_test { Customer }
import server/request_search
import server/scenarios
import server/test_db
import server/two_worlds
import ./scene { TestShipment, new_move, outcome, with_server }

with scenarios
with Keys, keys.KeyChecks = scene.fake_keys()

// Each route about a move, with the roles that may call it.
const permissions: List<(Text, Text, Text)> = [
  ("GET", "/moves", "family officer"),
  ("POST", "/moves", "officer"),
  ("GET", "/moves/1", "family officer"),
  ("PATCH", "/moves/1", "officer"),
  ("GET", "/moves/1/items", "family officer"),
  ("GET", "/moves/1/strikes", "family officer"),
  ("GET", "/moves/1/receipts", "family officer"),
  ("POST", "/moves/1/receipts/1/void", "officer"),
  ("GET", "/moves/1/deliveries", "family officer"),
  ("POST", "/moves/1/deliveries/1/void", "officer"),
  ("POST", "/moves/1/shipments", "officer"),
  ("POST", "/moves/1/claims", "family officer"),
  ("POST", "/moves/1/settlements", "officer"),
  ("POST", "/moves/1/withdrawals", "family officer"),
  ("GET", "/claims", "family officer"),
  ("GET", "/missing-items", "family officer"),
  ("GET", "/shipments", "family mover officer"),
  ("PUT", "/shipments/1/mover", "officer"),
  ("GET", "/shipments/1/items", "family mover officer"),
  ("POST", "/shipments/1/items", "mover"),
  ("PATCH", "/shipments/1/items/RED-1", "mover officer"),
  ("DELETE", "/shipments/1/items/RED-1", "mover officer"),
  ("POST", "/shipments/1/transfers", "officer"),
  ("POST", "/shipments/1/receipts", "mover"),
  ("POST", "/shipments/1/deliveries", "family"),
]

test "each route admits exactly its roles" {
  with_server(() => {
    move = new_move("Ito")
    clients = [
      ("admin", scene.admin()),
      ("family", move.family),
      ("mover", move.book("main", "Atlas").mover),
      ("officer", move.officer),
    ]

    for (method, path, roles) in permissions {
      admitted = clients.filter(((_, client)) => client.call(method, path, "").status() != 403)
      expect admitted.map(((role, _)) => role).join(" ") == roles
    }
  })
}

// Returns the shipments whose rows a route would get for this user, if it took no care at all.
fn shipments_within_reach(user: User, shipment_id: Int) -> List<List<Int>> {
  with db.Pool = db.new_pool(), db.Db = test_db.of_scene() {
    db.transaction(tx => {
      (move, _) = open_shipment(edit tx, user, shipment_id)
      [
        tx.all<Int>("select shipment_id from {items_of(move)} order by 1"),
        tx.all<Int>("select shipment_id from {item_details_of(move)} order by 1"),
        tx.all<Int>("select shipment_id from {receipts_of(move)} order by 1"),
        tx.all<Int>("select shipment_id from {deliveries_of(move)} order by 1"),
        tx.all<Int>("select shipment_id from {strikes_of(move)} order by 1"),
        tx.all<Int>("select shipment_id from {claims_of(move)} order by 1"),
      ]
    })
  }
}

test "a mover's request is handed only its own shipment's items and papers" {
  with_server(() => {
    move = new_move("Ito")
    (urgent, load) =
      (move.ship("urgent", "Airlift", ["AIR-1"]), move.ship("main", "Atlas", ["RED-1"]))
    for shipment in [urgent, load] {
      expect shipment.list(["X-1"]).status() == 201
      expect shipment.mover.delete(shipment.line_path("X-1")).status() == 204
      expect move.deliver(shipment, [], "2027-01-01").status() == 201
    }

    expect move.file(move.family, [("AIR-1", 100), ("RED-1", 100)]).status() == 201
    _ = new_move("Diaz").ship("main", "Coastal", ["RED-1"])

    mover = User { id: load.mover_id, role: :mover }
    expect shipments_within_reach(mover, load.id).all(ids => ids == [load.id])
    officer = User { id: 1, role: :officer }
    expect shipments_within_reach(officer, load.id).all(ids => ids == [urgent.id, load.id])
  })
}

// Has a mover try tags that are on other shipments, in each request that takes a tag.
fn pry(own: TestShipment, other: TestShipment, tags: [Str]) {
  for shipment in [own, TestShipment { ..copy own, id: other.id }] {
    for tag in tags {
      _ = shipment.sign([tag], "2020-01-01")
      _ = shipment.sign([tag], "2027-02-01")
      _ = shipment.mover.patch(shipment.line_path(tag), `{"weight_lb":5}`)
      _ = shipment.mover.delete(shipment.line_path(tag))
    }
  }
}

test "but for listing its tags, a mover can't tell that another shipment has any items" {
  set_time_limit(5m)
  two_worlds.run(
    with_server,
    worlds => {
      move = new_move("Ito")
      (own, other) =
        (move.ship("main", "Atlas", ["RED-1", "RED-2"]), move.book("urgent", "Airlift"))
      expect own.list(["RED-3"]).status() == 201
      _ = worlds.secretly(owner: move.family, outsiders: [own.mover], () => other.list(["AIR-1"]))

      pry(own, other, ["AIR-1"])
      expect own.list(["RED-4"]).status() == 201 and own.list(["RED-1"]).status() == 409
      worlds.also_get(["/shipments/{own.id}/items?limit=1", "/shipments?move_id={move.id}"])
    },
    except: ["POST /shipments/:id/items"],
  )
}

// Both worlds have as many receipts, since a receipt's id counts all those before it.
test "a mover can tell that a tag is taken, but not where that item is or what became of it" {
  set_time_limit(5m)
  two_worlds.run(with_server, worlds => {
    move = new_move("Ito")
    own = move.ship("main", "Atlas", ["RED-1", "RED-2"])
    expect own.list(["RED-3"]).status() == 201
    (urgent, stored) = (move.book("urgent", "Airlift"), move.book("storage", "Vault"))
    tags = ["BLUE-1", "BLUE-2", "BLUE-3"]
    _ = worlds.secretly_either(
      owner: move.family,
      outsiders: [own.mover],
      () => {
        expect urgent.list(tags, weight_lb: 900).status() == 201
        expect urgent.sign(["BLUE-1", "BLUE-2"], "2026-12-01").status() == 201
        move.deliver(urgent, ["BLUE-1"], "2027-01-01")
      },
      () => {
        expect stored.list(tags, weight_lb: 5, is_work_equipment: true).status() == 201
        stored.sign(["BLUE-3"], "2019-01-01")
      },
    )

    for tag in tags { expect outcome(own.list([tag])) == "409 tag_taken {tag}" }
    for other in [urgent, stored] { pry(own, other, tags) }
    expect own.list(["RED-4"]).status() == 201 and own.sign(["RED-4"], "2026-01-01").status() == 201
    worlds.also_get(["/shipments/{own.id}/items?limit=1", "/shipments?move_id={move.id}"])
  })
}

// The first two accounts are no customer's, so a set-up can page through them.
fn with_staff(play: fn()) {
  with_server(() => {
    for name in ["Reyes", "Novak"] { _ = scene.add_party(name, "officer") }
    play()
  })
}

// A customer is a family and its movers. Their tags have the customer's name, so a leak shows.
fn set_up(name: Str) -> Customer {
  move = new_move(name)
  load = move.ship("main", "{name} Atlas", ["{name}-1", "{name}-2", "{name}-3", "{name}-8"])

  stored = move.ship("storage", "{name} Vault", ["{name}-4", "{name}-5"])
  _ = stored.list(["{name}-6", "{name}-7"])
  _ = stored.mover.patch(stored.line_path("{name}-6"), `{"weight_lb":5}`)
  _ = stored.mover.delete(stored.line_path("{name}-7"))
  release = move.hand_over(move.book("from_storage", "{name} Coastal"), "{name} Local")
  _ = move.transfer(release, ["{name}-4"])
  _ = move.void_receipt(release.sign(["{name}-4"], "2026-12-01").int_at("id"))
  next = move.officer.get("/accounts?limit=1").text_at("next")
  _ = move.officer.get("/accounts?limit=1&after={next}")

  _ = move.deliver(load, ["{name}-1"], "2027-01-01")
  _ = move.void_delivery(move.deliver(load, ["{name}-2"], "2027-01-02").int_at("id"))
  _ = move.deliver(load, ["{name}-2"], "2027-01-03")
  _ = move.file(move.family, [("{name}-3", 500)])
  _ = move.settle(move.officer, [("{name}-3", 400)])
  _ = move.withdraw(move.officer, ["{name}-3"])
  _ = move.file(move.family, [("{name}-3", 600), ("{name}-8", 600)])
  _ = move.withdraw(move.family, ["{name}-3", "{name}-8"])
  _ = move.file(move.family, [("{name}-3", 700)])

  Customer {
    people: [move.family, stored.mover, load.mover, release.mover],
    staff: [move.officer, scene.admin()],
    staff_only: [
      "/accounts/*",
      "POST /moves",
      "PATCH /moves/:id",
      "/moves/:id/shipments",
      "/moves/:id/settlements",
      "/moves/:move_id/receipts/:id/void",
      "/moves/:move_id/deliveries/:id/void",
      "/shipments/:id/mover",
      "/shipments/:id/transfers",
    ],
  }
}

test "each route keeps families, and their movers, apart" {
  set_time_limit(10m)
  access_test.run(with_staff, set_up)
}

test "no sequence of requests breaks a rule or gets a 500" (seed: request_search.Seed) {
  set_time_limit(10m)
  request_search.run(with_staff, seed, set_up, requests: 200)
}
