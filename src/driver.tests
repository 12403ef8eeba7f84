// Sends actions to the server, and compares its answers and its lists with those of the plain model
// in model.tests.
import json
import server/scenarios { Reply, TestClient, kill, start }
import ./model {
  Carrier, Claimant, Editor, FamilyPaper, Hour, Leg, Model, Strike, Thing, allowance_lb, claim_days,
  date_of, worth,
}
import ./scene {
  SeenItem, TestMove, TestShipment, claims_in, items_in, new_move, outcome, set_clock,
}

pub type Correction = reweigh | flip_exemption | describe
pub type Offer = nothing | half | all | too_much

// How long before today a paper is dated. An action takes a day.
pub type DaysAgo = Int where 0 <= it <= 4

// How many receipts were entered after the one that's meant, whether voided or not.
pub type ReceiptsAgo = Int where 0 <= it <= 4

pub type Action =
  | hand_over(Leg, overlooked: Thing, DaysAgo)
  | share_mover(Leg, from: Leg)
  | pick_up(Thing, Leg, DaysAgo)
  | deliver(Leg, lost: Thing, stray: Thing?, DaysAgo)
  | lose_all(Leg, DaysAgo)
  | transfer(Thing, Leg)
  | void_latest(Leg)
  | void_receipt(ReceiptsAgo)
  | list(Thing, Leg)
  | correct(Thing, Editor, Correction)
  | strike(Thing, Editor)
  | file(Thing, Claimant, Hour)
  | settle(Thing, Offer)
  | withdraw(Thing, Claimant)
  | restart

// One move on the server, and the model of it.
pub data Driver {
  move: TestMove,
  shipments: Map<Leg, TestShipment> = Map(),
  model: Model = Model {},
}

fn tags(things: [Thing]) -> List<Str> { things.map(thing => thing.tag) }

pub fn Driver.new() -> Driver {
  move = new_move("Ito")
  terms = json.object().put("claim_days", claim_days).put("allowance_lb", allowance_lb).finish()
  expect move.officer.patch("/moves/{move.id}", terms).status() == 200
  var driver = Driver { move }
  for leg in Leg.all { driver.assign(leg, move.book(leg.name, leg.name), leg.name) }
  for thing in Thing.all {
    expect driver.list(thing, thing.first_leg) == 201
    if thing.is_picked_up {
      expect driver.sign(thing.first_leg, [thing], driver.model.today) == 201
    }
  }

  driver
}

fn Driver.assign(edit self, leg: Leg, shipment: TestShipment, mover_name: Str) {
  @shipments[leg] = shipment
  @model.carriers[leg] = Carrier {
    shipment_id: shipment.id,
    mover_id: shipment.mover_id,
    mover_name,
  }
}

// ## Actions
// Each sends a request, checks its status against the model, and returns that status.

pub fn Driver.act(edit self, action: Action) -> Int? {
  @model.today += 1
  set_clock("{date_of(@model.today)}T09:00:00Z")
  match action {
    :hand_over(leg, overlooked, days_ago) => {
      name = "Mover {@model.today}"
      @assign(leg, @move.hand_over(@shipments[leg], name), name)
      @sign(leg, @model.still_on(leg, overlooked), @model.today - days_ago)
    }
    :share_mover(leg, from) => @share_mover(leg, from)
    :pick_up(thing, leg, days_ago) => @sign(leg, [thing], @model.today - days_ago)
    :deliver(leg, lost, stray, days_ago) => {
      var things = @model.still_on(leg, lost)
      if stray is some(thing) { _ = things.push_unique(thing) }
      @deliver(leg, things, @model.today - days_ago)
    }
    :lose_all(leg, days_ago) => @deliver(leg, [], @model.today - days_ago)
    :transfer(thing, leg) => @transfer(thing, leg)
    :void_latest(leg) => @void_latest(leg)
    :void_receipt(receipts_ago) => @void_receipt(receipts_ago)
    :list(thing, leg) => @list(thing, leg)
    :correct(thing, editor, correction) => @correct(thing, editor, correction)
    :strike(thing, editor) => @strike(thing, editor)
    :file(thing, by, hour) => @file(thing, by, hour)
    :settle(thing, offer) => @settle(thing, offer)
    :withdraw(thing, by) => @withdraw(thing, by)
    :restart => {
      kill()
      start([])
      none
    }
  }
}

// Assigns a shipment to the mover who has another.
fn Driver.share_mover(edit self, leg: Leg, from: Leg) -> Int {
  shipment = TestShipment { ..copy @shipments[from], id: @shipments[leg].id }
  body = json.object().put("mover_id", shipment.mover_id).finish()
  status = @move.officer.put("/shipments/{shipment.id}/mover", body).status()
  expect status == 200
  @assign(leg, shipment, @model.carriers[from].mover_name)
  status
}

fn Driver.list(edit self, thing: Thing, leg: Leg) -> Int {
  is_allowed = @model.may_list(thing, leg)
  is_work_equipment = thing == :manuals
  status = @shipments[leg].list([thing.tag], thing.weight_lb, is_work_equipment).status()
  expect status == if is_allowed { 201 } else { 409 }
  if is_allowed { @model.list(thing, leg, is_work_equipment) }
  status
}

fn Driver.sign(edit self, leg: Leg, things: [Thing], day: Int) -> Int {
  reply = @shipments[leg].sign(tags(things), date_of(day))
  expect outcome(reply) == @model.answer_to_signing(leg, things, day)
  if reply.status() == 201 { @model.sign(reply.int_at("id"), leg, things, day) }
  reply.status()
}

fn Driver.deliver(edit self, leg: Leg, things: [Thing], day: Int) -> Int {
  reply = @move.deliver(@shipments[leg], tags(things), date_of(day))
  if not @model.may_deliver(leg, things, day) {
    expect reply.status() == 409
    expect outcome(reply).starts_with("409 in_storage") == (leg == :storage)
  } else if things.first_where(thing => @model.leg_of(thing) == :storage) is some(stored) {
    expect outcome(reply) == "409 in_storage {stored.tag}"
  } else {
    expect reply.status() == 201
    @model.deliveries.push(FamilyPaper { id: reply.int_at("id"), leg, day, things })
  }

  reply.status()
}

fn Driver.transfer(edit self, thing: Thing, leg: Leg) -> Int {
  is_allowed = @model.may_transfer(thing, leg)
  status = @move.transfer(@shipments[leg], [thing.tag]).status()
  expect status == if is_allowed { 204 } else { 409 }
  if is_allowed { @model.lines[thing].leg = leg }
  status
}

fn Driver.void_latest(edit self, leg: Leg) -> Int? {
  at = try @model.deliveries.find_last_where(paper => paper.leg == leg)
  claimed = @model.claims_resting_on_delivery(leg)
  reply = @move.void_delivery(@model.deliveries[at].id)
  if not claimed.is_empty() {
    expect claimed.any(thing => outcome(reply) == "409 already_claimed {thing.tag}")
  } else {
    expect reply.status() == 204
    @model.voided_deliveries.push(@model.deliveries.remove(at))
  }

  reply.status()
}

fn Driver.void_receipt(edit self, receipts_ago: ReceiptsAgo) -> Int {
  paper = (@model.receipts + @model.voided_receipts).sorted_by(paper => -paper.id)[receipts_ago]
  reply = @move.void_receipt(paper.id)
  expect outcome(reply) == @model.answer_to_voiding_receipt(paper)
  if reply.status() == 204 {
    @model.receipts.retain(other => other != paper)
    @model.voided_receipts.push(paper)
  }

  reply.status()
}

// Returns the editor's client, and the path of the thing's line on the inventory.
fn Driver.line_for(self, editor: Editor, thing: Thing) -> (TestClient, Text) {
  shipment = @shipments[@model.leg_of(thing) else thing.first_leg]
  client = if editor == :mover { shipment.mover } else { @move.officer }
  (client, shipment.line_path(thing.tag))
}

fn Driver.correct(edit self, thing: Thing, editor: Editor, correction: Correction) -> Int {
  (client, path) = @line_for(editor, thing)
  (weight_lb, description) = (thing.weight_lb * 128, "Seen on day {@model.today}")
  is_work_equipment = @model.lines.get(thing)?.is_work_equipment != true
  patch = match correction {
    :reweigh => json.object().put("weight_lb", weight_lb)
    :flip_exemption => json.object().put("is_work_equipment", is_work_equipment)
    :describe => json.object().put("description", description)
  }

  status = client.patch(path, patch.finish()).status()
  expect status == @model.status_for_edit(thing, editor, is_strike: false)
  if status == 204 {
    @model.lines[thing].editors.push(editor)
    match correction {
      :reweigh => @model.lines[thing].weight_lb = weight_lb
      :flip_exemption => @model.lines[thing].is_work_equipment = is_work_equipment
      :describe => @model.lines[thing].description = description
    }
  }

  status
}

fn Driver.strike(edit self, thing: Thing, editor: Editor) -> Int {
  (client, path) = @line_for(editor, thing)
  status = client.delete(path).status()
  expect status == @model.status_for_edit(thing, editor, is_strike: true)
  if status == 204 { @model.strike(thing, editor) }
  status
}

fn Driver.client(self, by: Claimant) -> TestClient {
  if by == :family { @move.family } else { @move.officer }
}

fn Driver.file(edit self, thing: Thing, by: Claimant, hour: Hour) -> Int {
  set_clock("{date_of(@model.today)}T{hour.time}Z")
  reply = @move.file(@client(by), [(thing.tag, worth(thing))])
  expect outcome(reply) == @model.answer_to_filing(thing, by, hour)
  if reply.status() == 201 { @model.file(thing, by, hour) }
  reply.status()
}

fn Driver.settle(edit self, thing: Thing, offer: Offer) -> Int {
  cents = match offer {
    :nothing => 0
    :half => worth(thing) / 2
    :all => worth(thing)
    :too_much => worth(thing) + 1
  }

  reply = @move.settle(@move.officer, [(thing.tag, cents)])
  expect outcome(reply) == @model.answer_to_settling(thing, cents)
  if reply.status() == 204 { @model.settle(thing, cents) }
  reply.status()
}

fn Driver.withdraw(edit self, thing: Thing, by: Claimant) -> Int {
  reply = @move.withdraw(@client(by), [thing.tag])
  expect outcome(reply) == @model.answer_to_withdrawing(thing, by)
  if reply.status() == 204 { @model.withdraw(thing, by) }
  reply.status()
}

// ## Comparing

data Strikes is json.Json { items: List<Strike> }

pub fn Driver.compare(self) {
  items = @model.listed.map(thing => @model.expected(thing))
  expect @move.items() == items
  missing =
    items.filter(item => item.status == "missing").sorted_by(item => item.claim_due_on else "")
  expect items_in(@move.officer.get("/missing-items")) == missing
  for _, shipment in @shipments {
    expect items_in(shipment.mover.get("/shipments/{shipment.id}/items"))
      == items.filter(item => item.shipment_id == shipment.id)
  }

  expect json.decode<Strikes>(@move.family.get("/moves/{@move.id}/strikes").body).items
    == @model.strikes

  summary = @move.summary()
  for status in ["awaiting_pickup", "in_care", "delivered", "missing"] {
    expect summary.int_at("items.{status}") == items.count(item => item.status == status)
  }

  exempt_lb = items.filter(item => item.is_work_equipment).sum(item => item.weight_lb)
  counted_lb = items.filter(item => not item.is_work_equipment).sum(item => item.weight_lb)
  expect summary.int_at("weight.total_lb") == exempt_lb + counted_lb
  expect summary.int_at("weight.exempt_lb") == exempt_lb
  expect summary.int_at("weight.counted_lb") == counted_lb
  expect summary.int_at("weight.excess_lb") == max(counted_lb - allowance_lb, 0)
  @compare_claims(missing, summary)
}

fn Driver.compare_claims(self, missing: [SeenItem], summary: Reply) {
  claims = @model.claims.map(paper => @model.expected_claim(paper))
  open = claims.filter(seen => seen.status == "open")
  standing = claims.filter(seen => seen.status != "withdrawn")
  expect @move.claims() == claims
  expect claims_in(@move.officer.get("/claims?status=open")) == open
  expect summary.int_at("claims.open_cents") == open.sum(seen => seen.claimed_cents)
  expect summary.int_at("claims.paid_cents") == standing.sum(seen => seen.paid_cents else 0)
  for claimed in [false, true] {
    expect items_in(@move.family.get("/missing-items?claimed={claimed}"))
      == missing.filter(item => standing.any(seen => seen.tag == item.tag) == claimed)
  }
}
