import keys
import server/scenarios { move_clock }
import /src/scene { TestMove, new_move, refusal, with_server }

with scenarios
with keys.Keys, keys.KeyChecks = scene.fake_keys()

data Loss { move: TestMove, load: scene.TestShipment, delivery_id: Int }

// Vault last signed for A-2, Atlas for A-3 and nobody for A-4. Those three are missing, and their
// claims are due on 2027-07-31.
fn new_loss() -> Loss {
  move = new_move("Ito")
  packed = move.book("main", "Vault")
  expect packed.list(["A-1", "A-2", "A-3", "A-4"]).status() == 201
  expect packed.sign(["A-1", "A-2", "A-3"], "2027-01-01").status() == 201
  load = move.hand_over(packed, "Atlas")
  expect load.sign(["A-1", "A-3"], "2027-01-20").status() == 201
  delivery_id = move.deliver(load, ["A-1"], "2027-02-01").int_at("id")
  Loss { move, load, delivery_id }
}

fn set_clock(to: Str) {
  move_clock((time.parse(to) else panic("not a time")) - Clock.now())
}

test "a filing is refused whole, for its first faulty tag" {
  with_server(() => {
    move = new_loss().move
    expect refusal(move.file(move.family, [("A-2", 1), ("A-1", 1)])) == "409 not_missing A-1"
    expect refusal(move.file(move.family, [("Z-9", 1), ("A-1", 1)])) == "409 unknown_tag Z-9"
    expect refusal(move.file(move.family, [("A-1", 1), ("Z-9", 1)])) == "409 not_missing A-1"
    expect move.file(move.family, []).status() == 400
    expect move.file(move.family, [("A-2", 0)]).status() == 400
    expect move.file(move.family, [("A-2", 100_000_001)]).status() == 400
    expect move.file(move.family, [("A-2", 1), ("a-02", 2)]).status() == 400

    expect move.file(move.family, [("A-2", 100_000_000)]).status() == 201
    expect refusal(move.file(move.family, [("A-3", 1), ("A-2", 1)])) == "409 already_claimed A-2"
    expect move.file(move.family, [("A-3", 1), ("A-4", 1)]).int_at("filed") == 2
  })
}

test "a family can file until noon UTC on the day after the deadline, and then only an officer" {
  with_server(() => {
    move = new_loss().move
    set_clock("2027-08-01T11:59:59Z")
    expect move.file(move.family, [("A-2", 100)]).status() == 201
    set_clock("2027-08-01T12:00:00Z")
    expect refusal(move.file(move.family, [("A-3", 100)])) == "409 too_late A-3"
    expect refusal(move.file(move.family, [("A-2", 100)])) == "409 already_claimed A-2"
    expect refusal(move.file(move.family, [("A-1", 100)])) == "409 not_missing A-1"
    expect move.file(move.officer, [("A-3", 100)]).status() == 201
    expect move.item("A-3").claim_due_on == "2027-07-31"
  })
}
