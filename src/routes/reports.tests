import keys
import server/scenarios
import /src/scene { items_in, new_move, with_server }

with scenarios
with keys.Keys, keys.KeyChecks = scene.fake_keys()

test "an officer sees what's missing, who last signed for it and when the claim is due" {
  with_server(() => {
    move = new_move("Ito")
    _ = move.ship("storage", "Vault", ["NTS-1"])
    load = move.ship("main", "Atlas", ["RED-1", "RED-2", "RED-3"])
    expect load.list(["RED-4"]).status() == 201
    expect move.hand_over(load, "Local").sign(["RED-1", "RED-2"], "2026-12-30").status() == 201
    expect move.officer.get("/missing-items").int_at("items.size") == 0

    expect move.deliver(load, ["RED-1"], "2027-01-01").status() == 201
    missing = items_in(move.officer.get("/missing-items"))
    expect missing.map(item => "{item.tag} {item.last_mover_name else "nobody"}")
      == ["RED-2 Local", "RED-3 Atlas", "RED-4 nobody"]
    expect missing.all(item => item.claim_due_on == "2027-06-30")
  })
}

test "missing items come in the order of their deadlines, across moves and pages" {
  with_server(() => {
    (ito, diaz) = (new_move("Ito"), new_move("Diaz"))
    expect diaz.officer.patch("/moves/{diaz.id}", `{"claim_days":75}`).status() == 200
    expect ito.deliver(ito.ship("main", "Atlas", ["ITO-1"]), [], "2027-01-01").status() == 201
    expect diaz.deliver(diaz.ship("main", "Atlas", ["DIAZ-1"]), [], "2027-02-01").status() == 201

    first = ito.officer.get("/missing-items?limit=1")
    expect first.text_at("items.0.claim_due_on") == "2027-04-17"
    for (query, tags) in [
      ("", "DIAZ-1 ITO-1"),
      ("after={first.text_at("next")}", "ITO-1"),
      ("move_id={diaz.id}", "DIAZ-1"),
      ("due_from=2027-04-17", "DIAZ-1 ITO-1"),
      ("due_from=2027-04-18", "ITO-1"),
    ] {
      listed = items_in(ito.officer.get("/missing-items?{query}"))
      expect listed.map(item => item.tag).join(" ") == tags
    }

    expect items_in(ito.family.get("/missing-items")).map(item => item.tag) == ["ITO-1"]
    expect items_in(ito.family.get("/missing-items?move_id={diaz.id}")).is_empty()
  })
}

test "every list shows the same movers and dates for an item" {
  with_server(() => {
    move = new_move("Ito")
    load = move.hand_over(move.ship("main", "Atlas", ["RED-1", "RED-2", "RED-3"]), "Local")
    expect load.sign(["RED-2"], "2026-12-30").status() == 201
    expect move.deliver(load, ["RED-1"], "2027-01-01").status() == 201
    expect move.deliver(load, ["RED-3"], "2027-02-01").status() == 201

    lost = `{"move_id":1,"shipment_id":1,"tag":"RED-2","description":"Carton RED-2",`
      + `"weight_lb":100,"is_work_equipment":false,"status":"missing",`
      + `"last_mover_id":4,"last_mover_name":"Local","last_signed_on":"2026-12-30",`
      + `"expected_on":"2027-01-01","delivered_on":null,"claim_due_on":"2027-06-30"}`
    late = `{"move_id":1,"shipment_id":1,"tag":"RED-3","description":"Carton RED-3",`
      + `"weight_lb":100,"is_work_equipment":false,"status":"delivered",`
      + `"last_mover_id":3,"last_mover_name":"Atlas","last_signed_on":"2023-06-01",`
      + `"expected_on":"2027-01-01","delivered_on":"2027-02-01","claim_due_on":null}`

    expect move.officer.get("/missing-items").json_at("items") == "[{lost}]"
    for listed in [move.family.get("/moves/1/items"), load.mover.get("/shipments/1/items")] {
      expect listed.json_at("items.1") == lost and listed.json_at("items.2") == late
    }
  })
}

test "the summary counts the items of each status" {
  with_server(() => {
    move = new_move("Ito")
    expect move.book("urgent", "Airlift").list(["AIR-1"]).status() == 201
    _ = move.ship("storage", "Vault", ["NTS-1", "NTS-2"])
    load = move.ship("main", "Atlas", ["A-1", "A-2", "A-3", "A-4", "A-5", "A-6", "A-7"])
    expect move.deliver(load, ["A-1", "A-2", "A-3"], "2027-01-01").status() == 201
    expect move.summary().json_at("items")
      == `{"awaiting_pickup":1,"in_care":2,"delivered":3,"missing":4}`
  })
}
