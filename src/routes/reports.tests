import keys
import server/scenarios
import /src/scene { items_in, new_move, with_server }

with scenarios
with keys.Keys, keys.KeyChecks = scene.fake_keys()

test "an officer sees what's missing, who last signed for it and when the claim is due" {
  with_server(() => {
    move = new_move("Ito")
    _ = move.ship("storage", "Vault", ["NTS-1"])
    load = move.ship("main", "Atlas", ["RED-1", "RED-2", "RED-3"])
    expect load.list(["RED-4"]).status() == 201
    expect move.hand_over(load, "Local").sign(["RED-1", "RED-2"], "2026-12-30").status() == 201
    expect move.officer.get("/missing-items").int_at("items.size") == 0

    expect move.deliver(load, ["RED-1"], "2027-01-01").status() == 201
    missing = items_in(move.officer.get("/missing-items"))
    expect missing.map(item => "{item.tag} {item.last_mover_name else "nobody"}")
      == ["RED-2 Local", "RED-3 Atlas", "RED-4 nobody"]
    expect missing.all(item => item.claim_due_on == "2027-06-30")
  })
}

test "missing items come in the order of their deadlines, across moves and pages" {
  with_server(() => {
    (ito, diaz) = (new_move("Ito"), new_move("Diaz"))
    expect diaz.officer.patch("/moves/{diaz.id}", `{"claim_days":75}`).status() == 200
    expect ito.deliver(ito.ship("main", "Atlas", ["ITO-1"]), [], "2027-01-01").status() == 201
    expect diaz.deliver(diaz.ship("main", "Atlas", ["DIAZ-1"]), [], "2027-02-01").status() == 201

    first = ito.officer.get("/missing-items?limit=1")
    expect first.text_at("items.0.claim_due_on") == "2027-04-17"
    for (query, tags) in [
      ("", "DIAZ-1 ITO-1"),
      ("after={first.text_at("next")}", "ITO-1"),
      ("move_id={diaz.id}", "DIAZ-1"),
      ("due_from=2027-04-17", "DIAZ-1 ITO-1"),
      ("due_from=2027-04-18", "ITO-1"),
    ] {
      listed = items_in(ito.officer.get("/missing-items?{query}"))
      expect listed.map(item => item.tag).join(" ") == tags
    }

    expect items_in(ito.family.get("/missing-items")).map(item => item.tag) == ["ITO-1"]
    expect items_in(ito.family.get("/missing-items?move_id={diaz.id}")).is_empty()
  })
}
