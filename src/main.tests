// Compares the server with a plain model, which keeps the signed deliveries and works everything
// out from them. It calls none of the server's rules.
import keys
import server/scenarios { kill, start }
import ./scene { SeenItem, TestMove, TestShipment, items_in, new_move, with_server }

with scenarios
with Keys, keys.KeyChecks = scene.fake_keys()

type Leg = urgent | main | storage | from_storage

// Each weight is a power of two, so that no two mistakes in the total can cancel out.
table Thing | tag: Str | first_leg: Leg | weight_lb: Int {
  crib      | "AIR-1"  | :urgent        | 64
  sofa      | "RED-1"  | :main          | 128
  desk      | "RED-2"  | :main          | 256
  piano     | "NTS-1"  | :storage       | 512
  canoe     | "NTS-2"  | :storage       | 1024
}

type Action =
  | hand_over(Leg, overlooked: Thing)
  | deliver(Leg, lost: Thing, stray: Thing?)
  | transfer(Thing, Leg)
  | void_latest(Leg)
  | restart

type Actions = List<Action> where it.size <= 16

data Paper { id: Int, leg: Leg, day: Int, things: List<Thing> }

data World {
  move: TestMove,
  shipments: List<TestShipment>,
  leg_of: Map<Thing, Leg>,
  signer_of: Map<Thing, Text> = Map(),
  papers: List<Paper> = [],
}

fn tags(things: [Thing]) -> List<Str> { things.map(thing => thing.tag) }
fn january(day: Int) -> Text { "2027-01-{day.zero_pad(2)}" }

// The claim period is 10 days, and everything but the desk has been picked up.
fn World.new() -> World {
  move = new_move("Ito")
  expect move.officer.patch("/moves/{move.id}", `{"claim_days":10}`).status() == 200
  shipments = Leg.all.map(leg => move.book(leg.name, leg.name))
  var world = World {
    move,
    shipments,
    leg_of: Map.of(Thing.all, thing => (thing, thing.first_leg)),
  }

  for thing in Thing.all {
    shipment = world.shipments[Int(thing.first_leg)]
    expect shipment.list([thing.tag], thing.weight_lb).status() == 201
    if thing == :desk { continue }
    expect shipment.sign([thing.tag], january(1)).status() == 201
    world.signer_of[thing] = thing.first_leg.name
  }

  world
}

fn World.has_come(self, thing: Thing) -> Bool { @papers.any(paper => paper.things.has(thing)) }

fn World.first_day(self, leg: Leg) -> Int? {
  @papers.filter(paper => paper.leg == leg).map(paper => paper.day).min()
}

fn World.still_on(self, leg: Leg, except: Thing) -> List<Thing> {
  Thing.all.filter(thing => thing != except and @leg_of[thing] == leg and not @has_come(thing))
}

fn World.act(edit self, action: Action, day: Int) {
  match action {
    :hand_over(leg, overlooked) => {
      (things, name) = (@still_on(leg, overlooked), "Mover {day}")
      reply = @move.hand_over(@shipments[Int(leg)], name).sign(tags(things), january(day))
      status = if things.is_empty() { 400 } else if @first_day(leg) is none { 201 } else { 409 }
      expect reply.status() == status
      if status == 201 {
        for thing in things { @signer_of[thing] = name }
      }
    }
    :deliver(leg, lost, stray) => {
      var things = @still_on(leg, lost)
      if stray is some(thing) { _ = things.push_unique(thing) }
      reply = @move.deliver(@shipments[Int(leg)], tags(things), january(day))
      is_allowed = @may_deliver(leg, things)
      expect reply.status() == if is_allowed { 201 } else { 409 }
      if is_allowed {
        @papers.push(Paper { id: reply.int_at("id"), leg, day, things })
      }
    }
    :transfer(thing, leg) => {
      is_allowed = @status(thing) is "awaiting_pickup" | "in_care" and @first_day(leg) is none
      reply = @move.transfer(@shipments[Int(leg)], [thing.tag])
      expect reply.status() == if is_allowed { 204 } else { 409 }
      if is_allowed { @leg_of[thing] = leg }
    }
    :void_latest(leg) => if @papers.find_last_where(paper => paper.leg == leg) is some(at) {
      expect @move.void(@papers[at].id).status() == 204
      @papers.remove(at)
    }
    :restart => {
      kill()
      start([])
    }
  }
}

fn World.may_deliver(self, leg: Leg, things: [Thing]) -> Bool {
  if leg == :storage or things.any(thing => @has_come(thing)) { return false }
  if not things.is_empty() { return things.any(thing => @leg_of[thing] == leg) }
  Thing.all.any(thing => @leg_of[thing] == leg and @status(thing) == "in_care")
}

fn World.status(self, thing: Thing) -> Text {
  if @has_come(thing) { return "delivered" }
  if @first_day(@leg_of[thing]) is not none { return "missing" }
  if @signer_of.has(thing) { "in_care" } else { "awaiting_pickup" }
}

fn World.expected(self, thing: Thing) -> SeenItem {
  (leg, status) = (@leg_of[thing], @status(thing))
  SeenItem {
    tag: thing.tag,
    shipment_id: @shipments[Int(leg)].id,
    status,
    last_mover_name: @signer_of.get(thing),
    claim_due_on: if status == "missing" {
      @first_day(leg).map(day => january(day + 10))
    } else {
      none
    },
  }
}

test "the server agrees with a pile of signed papers" (actions: Actions) {
  set_time_limit(5m)
  with_server(() => {
    var world = World.new()
    for index, action in actions {
      world.act(action, day: index + 1)
      expected = Thing.all.map(thing => world.expected(thing))
      expect world.move.items() == expected
      expect items_in(world.move.officer.get("/missing-items"))
        == expected
          .filter(item => item.status == "missing")
          .sorted_by(item => item.claim_due_on else "")
      expect world.move.summary().int_at("weight.counted_lb")
        == Thing.all.sum(thing => thing.weight_lb)
    }
  })
}
