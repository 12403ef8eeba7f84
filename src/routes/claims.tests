import keys
import tasks
import server/scenarios { TestClient }
import /src/scene {
  SeenClaim, TestMove, TestShipment, claims_in, items_in, new_move, outcome, set_clock, with_server,
}

with scenarios
with keys.Keys, keys.KeyChecks = scene.fake_keys()

const officer_id = 1
const family_id = 2

data Loss { move: TestMove, load: TestShipment, delivery_id: Int }

// Vault last signed for A-2, Atlas for A-3 and nobody for A-4. Those three are missing, and their
// claims are due on 2027-07-31.
fn new_loss() -> Loss {
  move = new_move("Ito")
  packed = move.book("main", "Vault")
  expect packed.list(["A-1", "A-2", "A-3", "A-4"]).status() == 201
  expect packed.sign(["A-1", "A-2", "A-3"], "2027-01-01").status() == 201
  load = move.hand_over(packed, "Atlas")
  expect load.sign(["A-1", "A-3"], "2027-01-20").status() == 201
  delivery_id = move.deliver(load, ["A-1"], "2027-02-01").int_at("id")
  Loss { move, load, delivery_id }
}

fn claim_all(move: TestMove) {
  reply = move.file(move.family, [("a-002", 50_000), ("A-3", 20_000), ("A-4", 100)])
  expect reply.status() == 201 and reply.body == `{"filed":3}`
}

fn claimed_tags(client: TestClient, query: Str) -> Text {
  claims_in(client.get("/claims?{query}")).map(seen => seen.tag).join(" ")
}

// Returns the move's `open_cents` and `paid_cents`.
fn totals(move: TestMove) -> (Int, Int) {
  summary = move.summary()
  (summary.int_at("claims.open_cents"), summary.int_at("claims.paid_cents"))
}

fn missing_tags(client: TestClient, query: Str) -> Text {
  items_in(client.get("/missing-items?{query}")).map(item => item.tag).join(" ")
}

test "each claim names the mover who last signed for its item, and changes nothing about it" {
  with_server(() => {
    Loss { move, load, .. } = new_loss()
    items = move.items()
    expect totals(move) == (0, 0)
    claim_all(move)
    expect move.claims().map(seen => "{seen.tag} {seen.status} {seen.mover_name else "nobody"}")
      == ["A-2 open Vault", "A-3 open Atlas", "A-4 open nobody"]
    for seen in move.claims() {
      expect seen.filed_by == family_id and seen.filed_on == "2027-03-01"
      expect not seen.is_late and seen.paid_cents is none
    }

    expect move.family.get("/claims").json_at("items.2")
      == `{"move_id":1,"tag":"A-4","status":"open","claimed_cents":100,"shipment_id":1,`
        + `"description":"Carton A-4","mover_id":null,"mover_name":null,`
        + `"filed_by":2,"filed_on":"2027-03-01","is_late":false,`
        + `"paid_cents":null,"settled_by":null,"settled_on":null,`
        + `"withdrawn_by":null,"recovered_on":null}`

    next = move.family.get("/claims?limit=2").text_at("next")
    expect claimed_tags(move.family, "limit=2") == "A-2 A-3"
    expect claimed_tags(move.family, "limit=2&after={next}") == "A-4"
    expect claimed_tags(move.family, "mover_id={load.mover_id}") == "A-3"

    expect totals(move) == (70_100, 0)
    expect move.items() == items and move.summary().int_at("items.missing") == 3
    expect move.summary().int_at("weight.counted_lb") == 400
  })
}

test "a family has only its own claims, and an officer sees all in the order filed" {
  with_server(() => {
    (ito, diaz) = (new_loss().move, new_move("Diaz"))
    expect diaz.deliver(diaz.ship("main", "Coastal", ["A-2"]), [], "2027-02-01").status() == 201
    expect ito.file(diaz.family, [("A-2", 100)]).status() == 404
    expect ito.file(ito.family, [("A-4", 100), ("A-2", 100)]).status() == 201
    expect diaz.file(diaz.family, [("A-2", 100)]).status() == 201
    expect ito.file(diaz.officer, [("A-3", 100)]).status() == 201

    expect claimed_tags(ito.officer, "") == "A-4 A-2 A-2 A-3"
    expect claimed_tags(ito.officer, "move_id={diaz.id}") == "A-2"
    expect claimed_tags(ito.family, "") == "A-4 A-2 A-3"
    expect claimed_tags(diaz.family, "move_id={ito.id}") == ""
    expect ito.family.get("/claims?status=lost").status() == 400
    expect totals(ito) == (300, 0) and totals(diaz) == (100, 0)

    expect diaz.withdraw(diaz.family, ["A-2"]).status() == 204
    expect missing_tags(ito.officer, "claimed=false") == "A-2"
    expect missing_tags(ito.officer, "claimed=true") == "A-2 A-3 A-4"
    expect ito.officer.get("/moves/{diaz.id}").json_at("claims")
      == `{"open_cents":0,"paid_cents":0}`
  })
}

test "claims are narrowed by move, mover and status at once" {
  with_server(() => {
    move = new_move("Ito", allowance_lb: 500)
    vault = move.book("main", "Vault")
    expect vault.list(["A-1", "A-2", "A-3"]).status() == 201
    expect vault.sign(["A-1", "A-2", "A-3"], "2026-11-01").status() == 201
    atlas = move.hand_over(vault, "Atlas")
    expect atlas.sign(["A-2", "A-3"], "2026-11-02").status() == 201
    expect move.deliver(atlas, [], "2026-12-01").status() == 201
    expect move.file(move.officer, [("A-1", 500), ("A-2", 500), ("A-3", 500)]).status() == 201
    expect move.settle(move.officer, [("A-3", 200)]).status() == 204

    for (mover_id, status, tags) in [
      (atlas.mover_id, "open", "A-2"),
      (atlas.mover_id, "settled", "A-3"),
      (vault.mover_id, "open", "A-1"),
      (vault.mover_id, "settled", ""),
    ] {
      query = "move_id={move.id}&mover_id={mover_id}&status={status}"
      expect claimed_tags(move.officer, query) == tags
    }

    expect totals(move) == (1000, 200)
  })
}

test "a filing is refused whole, for its first faulty tag" {
  with_server(() => {
    move = new_loss().move
    expect outcome(move.file(move.family, [("A-2", 1), ("A-1", 1)])) == "409 not_missing A-1"
    expect outcome(move.file(move.family, [("Z-9", 1), ("A-1", 1)])) == "409 unknown_tag Z-9"
    expect outcome(move.file(move.family, [("A-1", 1), ("Z-9", 1)])) == "409 not_missing A-1"
    expect move.file(move.family, []).status() == 400
    expect move.file(move.family, [("A-2", 0)]).status() == 400
    expect move.file(move.family, [("A-2", 100_000_001)]).status() == 400
    expect move.file(move.family, [("A-2", 1), ("a-02", 2)]).status() == 400
    expect move.claims().is_empty()

    expect move.file(move.family, [("A-2", 100_000_000)]).status() == 201
    expect outcome(move.file(move.family, [("A-3", 1), ("A-2", 1)])) == "409 already_claimed A-2"
    expect missing_tags(move.family, "claimed=false") == "A-3 A-4"
    expect missing_tags(move.family, "claimed=true") == "A-2"
    expect missing_tags(move.family, "") == "A-2 A-3 A-4"
    expect move.file(move.family, [("A-3", 1), ("A-4", 1)]).int_at("filed") == 2
  })
}

test "a family can file until noon UTC on the day after the deadline, and then only an officer" {
  with_server(() => {
    move = new_loss().move
    set_clock("2027-08-01T11:59:59Z")
    expect move.file(move.family, [("A-2", 100)]).status() == 201
    set_clock("2027-08-01T12:00:00Z")
    expect outcome(move.file(move.family, [("A-3", 100)])) == "409 too_late A-3"
    expect outcome(move.file(move.family, [("A-2", 100)])) == "409 already_claimed A-2"
    expect outcome(move.file(move.family, [("A-1", 100)])) == "409 not_missing A-1"
    expect move.file(move.officer, [("A-3", 100)]).status() == 201
    expect move.item("A-3").claim_due_on == "2027-07-31"
    expect move.claims().map(seen => (seen.filed_by, seen.is_late))
      == [(family_id, false), (officer_id, true)]
    expect move.claims().all(seen => seen.filed_on == "2027-08-01")
  })
}

test "a claim keeps the delivery that started its period from being voided, until it's withdrawn" {
  with_server(() => {
    Loss { move, load, delivery_id } = new_loss()
    expect move.file(move.family, [("A-4", 100)]).status() == 201
    urgent = move.book("urgent", "Atlas")
    expect urgent.list(["B-1"]).status() == 201
    urgent_id = move.deliver(urgent, ["B-1", "A-4"], "2027-02-20").int_at("id")
    expect move.claims()[0].status == "recovered"

    expect outcome(move.void_delivery(delivery_id)) == "409 already_claimed A-4"
    expect move.void_delivery(urgent_id).status() == 204 and move.claims()[0].status == "open"
    expect outcome(move.void_delivery(delivery_id)) == "409 already_claimed A-4"

    expect move.withdraw(move.family, ["A-4"]).status() == 204
    expect outcome(move.withdraw(move.family, ["A-4"])) == "409 no_claim A-4"
    expect move.void_delivery(delivery_id).status() == 204
    expect move.officer.delete(load.line_path("A-4")).status() == 204
    expect outcome(move.withdraw(move.family, ["A-4"])) == "409 unknown_tag A-4"
    [seen] = move.claims() else panic("there's one claim")
    expect seen.status == "withdrawn" and seen.withdrawn_by == family_id
    expect seen.description == "Carton A-4"
  })
}

test "a claim keeps its line as it was filed, and a voiding's older refusals come first" {
  with_server(() => {
    Loss { move, load, delivery_id } = new_loss()
    claim_all(move)
    filed = move.claims()
    path = load.line_path("A-2")
    expect move.officer.patch(path, `{"description":"Rags"}`).status() == 204
    expect move.hand_over(load, "Local").sign(["A-2"], "2027-02-02").status() == 409
    expect move.void_receipt(2).status() == 409
    expect move.claims() == filed

    expect move.deliver(load, ["A-2"], "2027-02-20").status() == 201
    expect outcome(move.void_delivery(delivery_id)) == "409 not_latest"
  })
}

fn statuses(move: TestMove) -> Text { move.claims().map(seen => seen.status).join(" ") }

test "an officer settles an open claim once, for no more than it asks" {
  with_server(() => {
    move = new_loss().move
    claim_all(move)
    expect outcome(move.settle(move.officer, [("A-3", 0), ("A-2", 50_001)])) == "409 over_claim A-2"
    expect outcome(move.settle(move.officer, [("A-3", 0), ("Z-9", 0)])) == "409 unknown_tag Z-9"
    expect outcome(move.settle(move.officer, [("A-1", 0), ("Z-9", 0)])) == "409 no_open_claim A-1"
    expect move.settle(move.officer, []).status() == 400
    expect move.settle(move.officer, [("A-2", -1)]).status() == 400
    expect move.settle(move.officer, [("A-2", 100_000_001)]).status() == 400
    expect move.settle(move.officer, [("A-2", 1), ("a-02", 2)]).status() == 400
    expect statuses(move) == "open open open"

    set_clock("2027-03-05T23:30:00Z")
    amounts: List<(Str, Int)> = [("a-02", 35_000), ("A-3", 0)]
    expect move.settle(move.family, amounts).status() == 403
    expect move.settle(move.officer, amounts).status() == 204
    expect outcome(move.settle(move.officer, amounts)) == "409 no_open_claim A-2"
    expect outcome(move.settle(move.officer, [("A-3", 20_001)])) == "409 no_open_claim A-3"
    expect outcome(move.file(move.family, [("A-3", 100)])) == "409 already_claimed A-3"

    expect statuses(move) == "settled settled open" and totals(move) == (100, 35_000)
    expect move.claims().map(seen => seen.paid_cents) == [35_000, 0, none]
    for seen in move.claims()[..2] {
      expect seen.settled_by == officer_id and seen.settled_on == "2027-03-05"
    }
  })
}

test "an item that turns up closes its open claim, and voiding that delivery reopens it" {
  with_server(() => {
    Loss { move, load, .. } = new_loss()
    claim_all(move)
    expect move.settle(move.officer, [("A-3", 20_000)]).status() == 204
    before = move.claims()

    set_clock("2027-09-01T09:00:00Z")
    found_id = move.deliver(load, ["A-2", "A-3"], "2027-09-01").int_at("id")
    expect statuses(move) == "recovered settled open"
    expect move.claims().map(seen => seen.recovered_on) == ["2027-09-01", "2027-09-01", none]
    expect totals(move) == (100, 20_000)
    expect outcome(move.settle(move.officer, [("A-2", 1)])) == "409 no_open_claim A-2"
    expect outcome(move.file(move.officer, [("A-2", 1)])) == "409 not_missing A-2"

    expect move.void_delivery(found_id).status() == 204
    expect statuses(move) == "open settled open" and move.claims() == before
    expect move.claims().all(seen => not seen.is_late and seen.recovered_on is none)
    expect totals(move) == (50_100, 20_000)
  })
}

test "an officer withdraws a settled claim, which keeps its record and can be filed again" {
  with_server(() => {
    move = new_loss().move
    claim_all(move)
    expect move.settle(move.officer, [("A-2", 35_000), ("A-3", 0)]).status() == 204
    settled = move.claims()[0]
    expect outcome(move.withdraw(move.family, ["A-2"])) == "403 officer_only A-2"
    expect move.withdraw(move.officer, ["A-2"]).status() == 204
    expect outcome(move.settle(move.officer, [("A-2", 1)])) == "409 no_open_claim A-2"
    expect move.file(move.family, [("A-2", 40_000)]).status() == 201

    expect statuses(move) == "withdrawn settled open open"
    expect move.claims()[0]
      == SeenClaim { ..settled, status: "withdrawn", withdrawn_by: officer_id }
    expect claimed_tags(move.family, "status=settled") == "A-3"
    expect totals(move) == (40_100, 0)

    expect move.settle(move.officer, [("A-2", 40_000)]).status() == 204
    expect move.claims().map(seen => seen.paid_cents) == [35_000, 0, none, 40_000]
  })
}

test "a withdrawal is refused whole, and only an officer withdraws a recovered claim" {
  with_server(() => {
    Loss { move, load, .. } = new_loss()
    claim_all(move)
    expect move.deliver(load, ["A-3"], "2027-02-20").status() == 201
    expect outcome(move.withdraw(move.family, ["A-2", "A-3", "A-1"])) == "403 officer_only A-3"
    expect outcome(move.withdraw(move.family, ["A-2", "A-1", "A-3"])) == "409 no_claim A-1"
    expect outcome(move.withdraw(move.family, ["A-2", "Z-9", "A-1"])) == "409 unknown_tag Z-9"
    expect move.withdraw(move.family, []).status() == 400
    expect move.withdraw(move.family, ["A-2", "a-02"]).status() == 400
    expect move.withdraw(new_move("Diaz").family, ["A-2"]).status() == 404
    expect statuses(move) == "open recovered open"

    expect move.withdraw(move.officer, ["A-3", "A-2"]).status() == 204
    expect statuses(move) == "withdrawn withdrawn open"
    expect move.claims().all(seen => seen.recovered_on is none)
  })
}

test "when two filings race a voiding, one of the three succeeds" {
  with_server(() => {
    Loss { move, delivery_id, .. } = new_loss()
    first = each(0..3)
    lag = each(0ms, 5ms)  // The voiding seldom wins without a head start.
    replies = tasks
      .map_index(3, i => {
        if (i + first) % 3 < 2 { _ = tasks.sleep(lag) }
        match (i + first) % 3 {
          0 => outcome(move.file(move.family, [("A-2", 100)]))
          1 => outcome(move.file(move.officer, [("A-2", 200)]))
          else => outcome(move.void_delivery(delivery_id))
        }
      })
      .sorted()

    if move.item("A-2").status == "missing" {
      expect replies == ["201", "409 already_claimed A-2", "409 already_claimed A-2"]
      expect statuses(move) == "open"
    } else {
      expect replies == ["204", "409 not_missing A-2", "409 not_missing A-2"]
      expect move.claims().is_empty()
    }
  })
}

test "when two settlements race the family's withdrawal, one of the three succeeds" {
  with_server(() => {
    move = new_loss().move
    expect move.file(move.family, [("A-2", 100)]).status() == 201
    first = each(0..3)
    outcomes = tasks.map_index(3, i => match (i + first) % 3 {
      0 => ("settled 60", move.settle(move.officer, [("A-2", 60)]).status())
      1 => ("settled 70", move.settle(move.officer, [("A-2", 70)]).status())
      else => ("withdrawn 0", move.withdraw(move.family, ["A-2"]).status())
    })

    seen = move.claims()[0]
    expect outcomes.has(("{seen.status} {seen.paid_cents else 0}", 204))
    expect outcomes.map(((_, status)) => status).sorted()
      == if seen.status == "settled" { [204, 403, 409] } else { [204, 409, 409] }
  })
}

test "a retried filing or withdrawal gets its first reply, and leaves a later claim alone" {
  set_time_limit(120s)
  with_server(() => {
    move = new_loss().move
    filer = move.family.with_header("idempotency-key", "file")
    withdrawer = move.family.with_header("idempotency-key", "withdraw")
    set_clock("2027-08-01T11:00:00Z")
    _ = simulate(only: [:lost_reply], () => move.file(filer, [("A-2", 100)]))
    expect move.file(filer, [("A-2", 100)]).status() == 201
    expect move.withdraw(withdrawer, ["A-2"]).status() == 204
    expect move.file(move.family, [("A-2", 200)]).status() == 201

    set_clock("2027-08-01T12:00:00Z")
    expect move.file(filer, [("A-2", 100)]).status() == 201
    expect move.withdraw(withdrawer, ["A-2"]).status() == 204
    expect statuses(move) == "withdrawn open" and totals(move) == (200, 0)
  })
}
