import keys
import sql
import server/scenarios { TestClient }
import server/test_db
import ./main
import ./scene { new_move, outcome, with_server }

with scenarios
with keys.Keys, keys.KeyChecks = scene.fake_keys()

test "a claim period keeps its length once it has begun" {
  with_server(() => {
    move = new_move("Ito")
    expect move.deliver(move.ship("main", "Atlas", ["RED-1"]), [], "2027-01-01").status() == 201
    expect move.officer.patch("/moves/{move.id}", `{"claim_days":10}`).status() == 409
    expect move.officer.patch("/moves/{move.id}", `{"allowance_lb":50}`).status() == 200
    expect move.item("RED-1").claim_due_on == "2027-06-30"
  })
}

// Sends a write that no route would, and returns why the database refused it.
fn refusal_of(statement: sql.Statement, next: sql.Statement? = none) -> Text {
  with db.Pool = db.new_pool(), db.Db = test_db.of_scene() {
    db.transaction(tx => {
      tx.execute(statement)
      if next is some(second) { tx.execute(second) }
    }) catch e {
      return "{e.detail()}"
    }
  }

  "accepted"
}

test "the database refuses items that disagree with the signatures" {
  with_server(() => {
    move = new_move("Ito")
    load = move.ship("main", "Atlas", ["RED-1", "RED-2"])
    expect load.list(["RED-3"]).status() == 201
    _ = move.ship("storage", "Vault", ["NTS-1"])
    expect move.deliver(load, ["RED-1"], "2027-01-01").status() == 201

    hidden = refusal_of("update item set due_with_id = null where tag = 'RED-2'")
    early = refusal_of("update item set due_with_id = 1 where tag = 'NTS-1'")
    expect hidden.contains("due_with_first_delivery") and early.contains("due_with_first_delivery")
    expect refusal_of("delete from item where tag = 'RED-2'").contains("signed_items_stay")
    expect refusal_of("delete from item where tag = 'RED-3'").contains("missing_items_stay")
  })
}

// Receipt 1 is Atlas's, for RED-1 to RED-3, and 2 is Local's, for RED-1. Nobody signed for RED-4.
// Delivery 1 brought RED-2, and 2, which listed RED-3, has been voided.
fn with_papers(check: fn()) {
  with_server(() => {
    move = new_move("Ito")
    load = move.hand_over(move.ship("main", "Atlas", ["RED-1", "RED-2", "RED-3"]), "Local")
    expect load.list(["RED-4"]).status() == 201
    expect load.sign(["RED-1"], "2026-12-30").status() == 201
    expect move.deliver(load, ["RED-2"], "2027-01-01").status() == 201
    expect move.void_delivery(move.deliver(load, ["RED-3"], "2027-01-02").int_at("id")).status()
      == 204
    check()
  })
}

test "the database holds an item to the latest receipt that lists it" {
  with_papers(() => {
    for refusal in [
      refusal_of("update item set last_receipt_id = 1 where tag = 'RED-1'"),
      refusal_of("update item set last_receipt_id = null where tag = 'RED-1'"),
      refusal_of("update item set last_receipt_id = 2 where tag = 'RED-3'"),
      refusal_of("update item set last_receipt_id = 2 where tag = 'RED-4'"),
      refusal_of("update receipt set tags = array['RED-3'] where id = 2"),
      refusal_of("""
        insert into receipt (move_id, shipment_id, mover_id, signed_by, signed_on, tags)
        values (1, 1, 4, 'Sam', '2026-12-31', array['RED-3'])
        """),
    ] {
      expect refusal.contains("last_receipt_is_latest")
    }
  })
}

test "the database holds a delivered item to the one delivery in force that lists it" {
  with_papers(() => {
    for refusal in [
      refusal_of("update item set came_with_id = 1 where tag = 'RED-1'"),
      refusal_of("update item set came_with_id = 2 where tag = 'RED-3'"),
      refusal_of("update item set came_with_id = null where tag = 'RED-2'"),
      refusal_of("update delivery set voided_by = null where id = 2"),
      refusal_of("""
        insert into delivery (move_id, shipment_id, signed_by, signed_on, tags)
        values (1, 1, 'Sam', '2027-01-03', array['RED-2'])
        """),
    ] {
      expect refusal.contains("came_with_delivery_that_lists_it")
    }
  })
}

test "the database keeps every paper, and takes a receipt only from the assigned mover" {
  with_papers(() => {
    expect refusal_of("delete from delivery where id = 2").contains("deliveries_stay")
    expect refusal_of("""
      with reverted as (update item set last_receipt_id = 1 where tag = 'RED-1')
      delete from receipt where id = 2
      """)
      .contains("receipts_stay")
    expect refusal_of("""
      with forged as (
        insert into receipt (move_id, shipment_id, mover_id, signed_by, signed_on, tags)
        values (1, 1, 3, 'Sam', '2026-12-31', array['RED-1']) returning id)
      update item set last_receipt_id = (select id from forged) where tag = 'RED-1'
      """)
      .contains("signed_by_assigned_mover")
  })
}

test "the database won't let a write move the blame, move a deadline or drop a missing item" {
  with_papers(() => {
    blame = refusal_of("update receipt set mover_id = 3 where id = 2")
    deadline = refusal_of("update delivery set signed_on = '2026-12-31' where id = 1")
    dropped = refusal_of(
      "update item set due_with_id = null where tag = 'RED-4'",
      next: "delete from item where tag = 'RED-4'",
    )

    expect blame.contains("receipts_are_final") and deadline.contains("deliveries_are_final")
    expect dropped.contains("claim_period_stays")
  })
}

test "nothing on a paper can be rewritten, and a loss can't be moved to another shipment" {
  with_papers(() => {
    expect refusal_of("insert into shipment (move_id, kind, mover_id) values (1, 'main', 4)")
      == "accepted"
    for refusal in [
      refusal_of("update receipt set signed_by = 'Eve'"),
      refusal_of("update receipt set signed_on = signed_on - 1"),
      refusal_of("update receipt set shipment_id = 2"),
      refusal_of("update receipt set recorded_at = '2020-01-01'"),
      refusal_of("update delivery set signed_by = 'Eve' where id = 1"),
      refusal_of("update delivery set recorded_at = '2020-01-01' where id = 1"),
      refusal_of("update delivery set shipment_id = 2 where id = 2"),
      refusal_of("update delivery set tags = array['RED-1'] where id = 2"),
      refusal_of("update delivery set voided_by = 2 where id = 2"),
      refusal_of(
        "update delivery set voided_by = 1, signed_by = 'Eve' where id = 1",
        next: "update item set due_with_id = null, came_with_id = null",
      ),
    ] {
      expect refusal.contains("_are_final")
    }

    moved = refusal_of("update item set shipment_id = 2, due_with_id = null where tag = 'RED-1'")
    expect moved.contains("claim_period_stays")
  })
}

test "the database takes no new paper that's dated before 1980" {
  with_papers(() => {
    for (day, is_ancient) in [("1979-12-31", true), ("1980-01-01", false)] {
      receipt = refusal_of("""
        insert into receipt (move_id, shipment_id, mover_id, signed_by, signed_on, tags)
        values (1, 1, 4, 'Sam', {day}::text::date, array[]::text[])
        """)
      delivery = refusal_of("""
        insert into delivery (move_id, shipment_id, signed_by, signed_on, tags)
        values (1, 1, 'Sam', {day}::text::date, array[]::text[])
        """)
      for answer in [receipt, delivery] {
        expect answer.contains(if is_ancient { "_is_not_ancient" } else { "accepted" })
      }
    }
  })
}

test "the database lets a receipt be voided once, and holds its items to the one before" {
  with_server(() => {
    move = new_move("Ito")
    load = move.hand_over(move.ship("main", "Atlas", ["RED-1"]), "Local")
    expect move.void_receipt(load.sign(["RED-1"], "2026-12-30").int_at("id")).status() == 204

    for refusal in [
      refusal_of("update item set last_receipt_id = 2"),
      refusal_of("update item set last_receipt_id = null"),
      refusal_of("update receipt set voided_by = 1 where id = 1"),
    ] {
      expect refusal.contains("last_receipt_is_latest_unvoided")
    }

    for refusal in [
      refusal_of("update receipt set voided_by = 2 where id = 2"),
      refusal_of(
        "update receipt set voided_by = null where id = 2",
        next: "update item set last_receipt_id = 2",
      ),
      refusal_of(
        "update receipt set voided_by = 1, tags = array['RED-2'] where id = 1",
        next: "update item set last_receipt_id = null",
      ),
    ] {
      expect refusal.contains("receipts_are_final")
    }

    expect refusal_of("delete from receipt where id = 2").contains("receipts_stay")
  })
}

test "the database lets no item go without its own strike, and keeps every strike as it was" {
  with_server(() => {
    load = new_move("Ito").book("main", "Atlas")
    expect load.list(["RED-1"]).status() == 201
    expect load.mover.delete(load.line_path("RED-1")).status() == 204
    expect load.list(["RED-1", "RED-2"]).status() == 201

    for tag in ["RED-1", "RED-2"] {
      expect refusal_of("delete from item where tag = {tag}").contains("struck_items_leave_record")
    }

    misrecorded = refusal_of(
      """
        insert into strike (item_id, move_id, shipment_id, tag, description, weight_lb,
          is_work_equipment, struck_by, struck_on)
        select id, move_id, shipment_id, tag, 'Rags', weight_lb, is_work_equipment, 3, '2027-03-01'
        from item
        """,
      next: "delete from item",
    )

    expect misrecorded.contains("struck_items_leave_record")
    expect refusal_of("update strike set struck_by = 1").contains("strikes_are_final")
    expect refusal_of("delete from strike").contains("strikes_stay")
  })
}

// Atlas, account 3, signed for RED-1 to RED-3. Only RED-1 came, and RED-2 is claimed for 500 cents.
fn with_claim(check: fn()) {
  with_server(() => {
    move = new_move("Ito")
    load = move.ship("main", "Atlas", ["RED-1", "RED-2", "RED-3"])
    expect move.deliver(load, ["RED-1"], "2027-01-01").status() == 201
    expect move.file(move.family, [("RED-2", 500)]).status() == 201
    check()
  })
}

fn refusal_of_claim(tag: Str, mover_id: Int?) -> Text {
  refusal_of("""
    insert into claim (item_id, move_id, shipment_id, tag, description, mover_id,
      claimed_cents, filed_by, filed_on, is_late)
    select id, move_id, shipment_id, tag, description, {mover_id}, 1, 2, '2027-03-01', false
    from item where tag = {tag}
    """)
}

test "the database takes one claim for a missing item, against its last signer" {
  with_claim(() => {
    for refusal in [
      refusal_of_claim("RED-1", 3),
      refusal_of_claim("RED-3", 1),
      refusal_of_claim("RED-3", none),
    ] {
      expect refusal.contains("claim_matches_missing_item")
    }

    expect refusal_of_claim("RED-2", 3).contains("one_standing_claim")
    expect refusal_of_claim("RED-3", 3) == "accepted"
  })
}

test "the database lets no paper undo a claimed loss, or shift the blame for it" {
  with_claim(() => {
    undone = refusal_of(
      "update delivery set voided_by = 1",
      next: "update item set due_with_id = null, came_with_id = null",
    )

    let_off =
      refusal_of("update receipt set voided_by = 1", next: "update item set last_receipt_id = null")
    signed_again = refusal_of("""
      with signed as (
        insert into receipt (move_id, shipment_id, mover_id, signed_by, signed_on, tags)
        values (1, 1, 3, 'Sam', '2027-01-02', array['RED-2']) returning id)
      update item set last_receipt_id = (select id from signed) where tag = 'RED-2'
      """)
    expect undone.contains("claimed_loss_stays")
    expect let_off.contains("claimed_item_loses_no_receipt")
    expect signed_again.contains("unsettled_item_gains_no_receipt")
  })
}

test "the database pays no more than is claimed, and lets a claim be settled and withdrawn once" {
  with_claim(() => {
    overpaid =
      refusal_of("update claim set paid_cents = 501, settled_by = 1, settled_on = filed_on")
    expect overpaid.contains("paid_within_claim")
    expect refusal_of("update claim set paid_cents = 1").contains("settlement_is_whole")
    expect refusal_of("update claim set paid_cents = 500, settled_by = 1, settled_on = filed_on")
      == "accepted"
    for refusal in [
      refusal_of("update claim set paid_cents = 1"),
      refusal_of("update claim set paid_cents = null, settled_by = null, settled_on = null"),
      refusal_of("update claim set claimed_cents = 900"),
      refusal_of("update claim set mover_id = null"),
      refusal_of("update claim set tag = 'RED-3'"),
      refusal_of("update claim set withdrawn_by = 1, description = 'Rags'"),
    ] {
      expect refusal.contains("claims_are_final")
    }

    expect refusal_of("update claim set withdrawn_by = 1") == "accepted"
    expect refusal_of("update claim set withdrawn_by = null").contains("claims_are_final")
    expect refusal_of("delete from claim").contains("claims_stay")
  })
}

// ## Databases from earlier builds

// The steps before "void_receipts", which are all that the builds before it ran.
const steps_before_voiding_receipts = 21

// Has today's server upgrade such a build's database, and passes `check` an officer's client.
fn with_older_database(rows: Sql, check: fn(TestClient)) {
  steps = Migrations.steps[..steps_before_voiding_receipts]
  test_db.run(main.main, steps, inserts: [rows], () => {
    check(scene.add_party("Reyes", "officer").client)
  })
}

// N-1 was stored, and then put on main shipment 2, as earlier builds allowed.
const stored_then_on_main: Sql = """
  insert into account (name, role) values ('Ito', 'family'), ('Vault', 'mover');
  insert into move (family_id, allowance_lb, claim_days) values (1, 150, 180);
  insert into shipment (move_id, kind, mover_id)
  values (1, 'storage', 2), (1, 'main', 2), (1, 'urgent', 2);
  with signed as (
    insert into receipt (move_id, shipment_id, mover_id, signed_by, signed_on, tags)
    values (1, 1, 2, 'Sam', '2022-01-01', array['N-1']) returning id)
  insert into item (move_id, tag, shipment_id, description, weight_lb, is_work_equipment, last_receipt_id)
  select 1, 'N-1', 2, 'Piano', 100, false, id from signed
  """

test "an older database's stored goods stay where they are, and its receipts can be voided" {
  with_older_database(stored_then_on_main, officer => {
    onward = officer.post("/shipments/3/transfers", `{"tags":["N-1"]}`)
    expect outcome(onward) == "409 stored_goods N-1"
    expect officer.get("/shipments/2/items").text_at("items.0.last_mover_name") == "Vault"
    expect officer.post("/moves/1/receipts/1/void", "").status() == 204
    expect officer.get("/shipments/2/items").text_at("items.0.status") == "awaiting_pickup"
  })
}

// A delivery of A-1 also listed N-1, which is on storage shipment 1, as earlier builds allowed.
const delivered_from_storage: Sql = """
  insert into account (name, role) values ('Ito', 'family'), ('Vault', 'mover');
  insert into move (family_id, allowance_lb, claim_days) values (1, 150, 180);
  insert into shipment (move_id, kind, mover_id) values (1, 'storage', 2), (1, 'main', 2);
  with signed as (
    insert into delivery (move_id, shipment_id, signed_by, signed_on, tags)
    values (1, 2, 'Sam', '2026-12-01', array['N-1', 'A-1']) returning id)
  insert into item (move_id, tag, shipment_id, description, weight_lb, is_work_equipment, due_with_id, came_with_id)
  select 1, 'N-1', 1, 'Piano', 100, false, null, id from signed
  union all select 1, 'A-1', 2, 'Sofa', 100, false, id, id from signed
  """

test "an older database's delivery of an item in storage stands, until it's voided" {
  with_older_database(delivered_from_storage, officer => {
    expect officer.get("/shipments/1/items").text_at("items.0.status") == "delivered"
    expect officer.post("/moves/1/deliveries/1/void", "").status() == 204
    expect officer.get("/shipments/1/items").text_at("items.0.status") == "awaiting_pickup"
  })
}

// A-1 was signed for and reported lost in the year 26, as earlier builds allowed.
const ancient_papers: Sql = """
  insert into account (name, role) values ('Ito', 'family'), ('Atlas', 'mover');
  insert into move (family_id, allowance_lb, claim_days) values (1, 150, 180);
  insert into shipment (move_id, kind, mover_id) values (1, 'main', 2);
  with signed as (
    insert into receipt (move_id, shipment_id, mover_id, signed_by, signed_on, tags)
    values (1, 1, 2, 'Sam', '0026-11-28', array['A-1']) returning id),
  lost as (
    insert into delivery (move_id, shipment_id, signed_by, signed_on, tags)
    values (1, 1, 'Sam', '0026-12-01', '\{}') returning id)
  insert into item (move_id, tag, shipment_id, description, weight_lb, is_work_equipment, last_receipt_id, due_with_id)
  select 1, 'A-1', 1, 'Sofa', 100, false, signed.id, lost.id from signed, lost
  """

test "an older database's papers from before 1980 can be read and voided" {
  with_older_database(ancient_papers, officer => {
    expect officer.get("/missing-items").text_at("items.0.claim_due_on") == "0027-05-30"
    for (papers, day) in [("deliveries", "0026-12-01"), ("receipts", "0026-11-28")] {
      expect officer.get("/moves/1/{papers}").text_at("items.0.signed_on") == day
      expect officer.post("/moves/1/{papers}/1/void", "").status() == 204
    }

    expect officer.get("/moves/1/items").text_at("items.0.status") == "awaiting_pickup"
  })
}
