// Compares the server with a plain model, which keeps the signed papers and works everything out
// from them. It calls none of the server's rules.
import json
import keys
import server/scenarios { Reply, TestClient, kill, start }
import ./scene {
  SeenClaim, SeenItem, TestMove, TestShipment, claims_in, items_in, new_move, outcome, set_clock,
  with_server,
}

with scenarios
with Keys, keys.KeyChecks = scene.fake_keys()

type Leg = urgent | main | storage | from_storage

// Each weight is a power of two, so that no two mistakes in the total can cancel out.
table Thing | tag: Str | first_leg: Leg | weight_lb: Int | is_picked_up: Bool {
  lamp      | "AIR-2"  | :urgent        | 16             | false
  manuals   | "RED-3"  | :main          | 32             | true
  crib      | "AIR-1"  | :urgent        | 64             | true
  sofa      | "RED-1"  | :main          | 128            | true
  desk      | "RED-2"  | :main          | 256            | false
  piano     | "NTS-1"  | :storage       | 512            | true
  canoe     | "NTS-2"  | :storage       | 1024           | true
}

const allowance_lb = 1000
const claim_days = 10
const officer_id = 1
const family_id = 2

type Editor = mover | officer
type Correction = reweigh | flip_exemption | describe

table Claimant | id: Int {
  family       | family_id
  officer      | officer_id
}

table Hour    | time: Str {
  before_noon | "11:59:59"
  noon        | "12:00:00"
}

type Offer = nothing | half | all | too_much

// How long before today a paper is dated. An action takes a day.
type DaysAgo = Int where 0 <= it <= 4

// How many receipts were entered after the one that's meant, whether voided or not.
type ReceiptsAgo = Int where 0 <= it <= 4

type Action =
  | hand_over(Leg, overlooked: Thing, DaysAgo)
  | share_mover(Leg, from: Leg)
  | pick_up(Thing, Leg, DaysAgo)
  | deliver(Leg, lost: Thing, stray: Thing?, DaysAgo)
  | lose_all(Leg, DaysAgo)
  | transfer(Thing, Leg)
  | void_latest(Leg)
  | void_receipt(ReceiptsAgo)
  | list(Thing, Leg)
  | correct(Thing, Editor, Correction)
  | strike(Thing, Editor)
  | file(Thing, Claimant, Hour)
  | settle(Thing, Offer)
  | withdraw(Thing, Claimant)
  | restart

type Actions = List<Action> where it.size <= 16

data Line {
  leg: Leg,
  description: Text,
  weight_lb: Int,
  is_work_equipment: Bool,
  editors: List<Editor> = [],
}

data Carrier { name: Text, shipment: TestShipment }

data MoverPaper {
  id: Int,
  leg: Leg,
  mover_id: Int,
  mover_name: Text,
  day: Int,
  things: List<Thing>,
}

data FamilyPaper { id: Int, leg: Leg, day: Int, things: List<Thing> }

data Strike is json.Json {
  tag: Text,
  shipment_id: Int,
  description: Text,
  weight_lb: Int,
  is_work_equipment: Bool,
  struck_by: Int,
}

data Strikes is json.Json { items: List<Strike> }

// Its `status` and `recovered_on` aren't kept up, since they follow from the other papers.
data ClaimPaper { thing: Thing, form: SeenClaim }

data World {
  move: TestMove,
  carriers: Map<Leg, Carrier>,
  today: Int = 4,
  listed: List<Thing> = [],  // In the order of the inventory.
  lines: Map<Thing, Line> = Map(),
  receipts: List<MoverPaper> = [],
  voided_receipts: List<MoverPaper> = [],
  deliveries: List<FamilyPaper> = [],
  voided_deliveries: List<FamilyPaper> = [],
  strikes: List<Strike> = [],
  claims: List<ClaimPaper> = [],
}

fn tags(things: [Thing]) -> List<Str> { things.map(thing => thing.tag) }

// Day 1 is January 1, and day 32 is February 1.
fn date_of(day: Int) -> Text {
  if day <= 31 { "2027-01-{day.zero_pad(2)}" } else { "2027-02-{(day - 31).zero_pad(2)}" }
}

fn World.new() -> World {
  move = new_move("Ito")
  terms = json.object().put("claim_days", claim_days).put("allowance_lb", allowance_lb).finish()
  expect move.officer.patch("/moves/{move.id}", terms).status() == 200
  carriers = Map.of(Leg.all, leg => {
    (leg, Carrier { name: leg.name, shipment: move.book(leg.name, leg.name) })
  })

  var world = World { move, carriers }
  for thing in Thing.all {
    expect world.list(thing, thing.first_leg) == 201
    if thing.is_picked_up {
      expect world.sign(thing.first_leg, [thing], world.today) == 201
    }
  }

  world
}

// ## What the papers say

fn World.shipment(self, leg: Leg) -> TestShipment { @carriers[leg].shipment }
fn World.leg_of(self, thing: Thing) -> Leg? { @lines.get(thing)?.leg }
fn World.on(self, leg: Leg) -> List<Thing> { @listed.filter(thing => @leg_of(thing) == leg) }

fn World.last_receipt(self, thing: Thing) -> MoverPaper? {
  @receipts.last_where(paper => paper.things.has(thing))
}

fn World.arrival_day(self, thing: Thing) -> Int? {
  @deliveries.first_where(paper => paper.things.has(thing))?.day
}

fn World.first_day(self, leg: Leg) -> Int? {
  @deliveries.filter(paper => paper.leg == leg).map(paper => paper.day).min()
}

fn World.status(self, thing: Thing) -> Text {
  leg = @leg_of(thing) else return "unlisted"
  if @arrival_day(thing) is not none { return "delivered" }
  if @first_day(leg) is not none { return "missing" }
  if @last_receipt(thing) is not none { "in_care" } else { "awaiting_pickup" }
}

fn World.is_under_way(self, thing: Thing) -> Bool {
  @status(thing) is "awaiting_pickup" | "in_care"
}

fn World.is_stored(self, thing: Thing) -> Bool {
  @receipts.any(paper => paper.leg == :storage and paper.things.has(thing))
}

fn World.is_left_to_officer(self, thing: Thing) -> Bool {
  (@lines.get(thing) is some(line) and line.editors.has(:officer))
    or @voided_deliveries.any(paper => @leg_of(thing) == paper.leg)
    or @voided_receipts.any(paper => paper.things.has(thing))
}

fn World.still_on(self, leg: Leg, except: Thing) -> List<Thing> {
  @on(leg).filter(thing => thing != except and @status(thing) != "delivered")
}

fn World.is_signed_after(self, things: [Thing], day: Int) -> Bool {
  @receipts.any(paper => paper.day > day and things.any(thing => paper.things.has(thing)))
}

fn World.may_deliver(self, leg: Leg, things: [Thing], day: Int) -> Bool {
  if leg == :storage or things.any(thing => @status(thing) is "delivered" | "unlisted") {
    return false
  }

  if @is_signed_after(things, day) or @is_signed_after(@on(leg), day) { return false }
  if @first_day(leg) is some(first) and day < first { return false }
  if not things.is_empty() { return things.any(thing => @leg_of(thing) == leg) }
  @on(leg).any(thing => @is_under_way(thing))
}

// Returns the first fault that a receipt with this date would have for this thing.
fn World.fault_in_signing(self, thing: Thing, leg: Leg, day: Int) -> Text? {
  if @leg_of(thing) != leg { return "unknown_tag" }
  if day > min(@first_day(leg) else day, @arrival_day(thing) else day) {
    return if @status(thing) == "missing" { "declared_missing" } else { "already_delivered" }
  }

  if @last_receipt(thing) is some(last) and last.mover_id == @shipment(leg).mover_id {
    if leg != :storage or last.leg == :storage { return "already_signed" }
  }

  if @is_signed_after([thing], day) { return "out_of_order" }
  none
}

fn World.answer_to_signing(self, leg: Leg, things: [Thing], day: Int) -> Text {
  if things.is_empty() { return "400 no_tags" }
  for thing in things {
    if @fault_in_signing(thing, leg, day) is some(fault) { return "409 {fault} {thing.tag}" }
  }

  claimed = things.first_where(thing => @has_unsettled_claim(thing)) else return "201"
  "409 already_claimed {claimed.tag}"
}

fn World.answer_to_voiding(self, paper: MoverPaper) -> Text {
  if paper.things.any(thing => @last_receipt(thing) != paper) { return "409 not_latest" }
  for thing in paper.things {
    if @status(thing) == "delivered" { return "409 already_delivered {thing.tag}" }
    if @status(thing) == "missing" { return "409 declared_missing {thing.tag}" }
  }

  "204"
}

fn World.expected(self, thing: Thing) -> SeenItem {
  (line, status, receipt) = (@lines[thing], @status(thing), @last_receipt(thing))
  due_day = @first_day(line.leg)
  SeenItem {
    tag: thing.tag,
    shipment_id: @shipment(line.leg).id,
    description: line.description,
    weight_lb: line.weight_lb,
    is_work_equipment: line.is_work_equipment,
    status,
    last_mover_id: receipt?.mover_id,
    last_mover_name: receipt?.mover_name,
    last_signed_on: receipt.map(paper => date_of(paper.day)),
    expected_on: due_day.map(date_of),
    delivered_on: @arrival_day(thing).map(date_of),
    claim_due_on: if status == "missing" {
      due_day.map(day => date_of(day + claim_days))
    } else {
      none
    },
  }
}

// Returns the position of the thing's standing claim.
fn World.standing(self, thing: Thing) -> Int? {
  @claims.find_where(paper => paper.thing == thing and paper.form.withdrawn_by is none)
}

fn World.expected_claim(self, paper: ClaimPaper) -> SeenClaim {
  if paper.form.withdrawn_by is not none { return SeenClaim { ..paper.form, status: "withdrawn" } }
  status = match @status(paper.thing) {
    "missing" | "delivered" if paper.form.settled_by is not none => "settled"
    "missing" => "open"
    "delivered" => "recovered"
    else => panic("a claim stands on an item that's under way")
  }

  // Until a claim is settled, it names whoever has last signed for its item by now.
  SeenClaim {
    ..paper.form,
    status,
    mover_id: if status == "settled" {
      paper.form.mover_id
    } else {
      @last_receipt(paper.thing)?.mover_id
    },
    recovered_on: @arrival_day(paper.thing).map(date_of),
  }
}

fn World.has_open_claim(self, thing: Thing) -> Bool {
  @claims.any(paper => paper.thing == thing and @expected_claim(paper).status == "open")
}

fn World.has_unsettled_claim(self, thing: Thing) -> Bool {
  @standing(thing) is some(at) and @claims[at].form.settled_by is none
}

// ## Actions
// Each sends a request, checks its status against the model, and returns that status.

fn World.act(edit self, action: Action) -> Int? {
  @today += 1
  set_clock("{date_of(@today)}T09:00:00Z")
  match action {
    :hand_over(leg, overlooked, days_ago) => {
      name = "Mover {@today}"
      @carriers[leg] = Carrier { name, shipment: @move.hand_over(@shipment(leg), name) }
      @sign(leg, @still_on(leg, overlooked), @today - days_ago)
    }
    :share_mover(leg, from) => @share_mover(leg, from)
    :pick_up(thing, leg, days_ago) => @sign(leg, [thing], @today - days_ago)
    :deliver(leg, lost, stray, days_ago) => {
      var things = @still_on(leg, lost)
      if stray is some(thing) { _ = things.push_unique(thing) }
      @deliver(leg, things, @today - days_ago)
    }
    :lose_all(leg, days_ago) => @deliver(leg, [], @today - days_ago)
    :transfer(thing, leg) => @transfer(thing, leg)
    :void_latest(leg) => @void_latest(leg)
    :void_receipt(receipts_ago) => @void_receipt(receipts_ago)
    :list(thing, leg) => @list(thing, leg)
    :correct(thing, editor, correction) => @correct(thing, editor, correction)
    :strike(thing, editor) => @strike(thing, editor)
    :file(thing, by, hour) => @file(thing, by, hour)
    :settle(thing, offer) => @settle(thing, offer)
    :withdraw(thing, by) => @withdraw(thing, by)
    :restart => {
      kill()
      start([])
      none
    }
  }
}

// Assigns a shipment to the mover who has another.
fn World.share_mover(edit self, leg: Leg, from: Leg) -> Int {
  shipment = TestShipment { ..copy @shipment(from), id: @shipment(leg).id }
  body = json.object().put("mover_id", shipment.mover_id).finish()
  status = @move.officer.put("/shipments/{shipment.id}/mover", body).status()
  expect status == 200
  @carriers[leg] = Carrier { name: @carriers[from].name, shipment }
  status
}

fn World.list(edit self, thing: Thing, leg: Leg) -> Int {
  is_allowed = not @listed.has(thing) and leg != :from_storage and @first_day(leg) is none
  (weight_lb, is_work_equipment) = (thing.weight_lb, thing == :manuals)
  status = @shipment(leg).list([thing.tag], weight_lb, is_work_equipment).status()
  expect status == if is_allowed { 201 } else { 409 }
  if is_allowed {
    @listed.push(thing)
    @lines[thing] = Line { leg, description: "Carton {thing.tag}", weight_lb, is_work_equipment }
  }

  status
}

fn World.sign(edit self, leg: Leg, things: [Thing], day: Int) -> Int {
  (mover_id, mover_name) = (@shipment(leg).mover_id, @carriers[leg].name)
  reply = @shipment(leg).sign(tags(things), date_of(day))
  status = reply.status()
  expect outcome(reply) == @answer_to_signing(leg, things, day)
  if status == 201 {
    @receipts.push(MoverPaper { id: reply.int_at("id"), leg, mover_id, mover_name, day, things })
  }

  status
}

fn World.deliver(edit self, leg: Leg, things: [Thing], day: Int) -> Int {
  reply = @move.deliver(@shipment(leg), tags(things), date_of(day))
  if not @may_deliver(leg, things, day) {
    expect reply.status() == 409
    expect outcome(reply).starts_with("409 in_storage") == (leg == :storage)
  } else if things.first_where(thing => @leg_of(thing) == :storage) is some(stored) {
    expect outcome(reply) == "409 in_storage {stored.tag}"
  } else {
    expect reply.status() == 201
    @deliveries.push(FamilyPaper { id: reply.int_at("id"), leg, day, things })
  }

  reply.status()
}

fn World.transfer(edit self, thing: Thing, leg: Leg) -> Int {
  could_count_twice = @is_stored(thing) and leg is :urgent | :main
  is_allowed = @is_under_way(thing) and @first_day(leg) is none and not could_count_twice
  status = @move.transfer(@shipment(leg), [thing.tag]).status()
  expect status == if is_allowed { 204 } else { 409 }
  if is_allowed { @lines[thing].leg = leg }
  status
}

fn World.void_latest(edit self, leg: Leg) -> Int? {
  at = try @deliveries.find_last_where(paper => paper.leg == leg)
  is_first = @deliveries.count(paper => paper.leg == leg) == 1
  claimed = @on(leg).filter(thing => @standing(thing) is not none)
  reply = @move.void_delivery(@deliveries[at].id)
  if is_first and not claimed.is_empty() {
    expect claimed.any(thing => outcome(reply) == "409 already_claimed {thing.tag}")
  } else {
    expect reply.status() == 204
    @voided_deliveries.push(@deliveries.remove(at))
  }

  reply.status()
}

fn World.void_receipt(edit self, receipts_ago: ReceiptsAgo) -> Int {
  paper = (@receipts + @voided_receipts).sorted_by(paper => -paper.id)[receipts_ago]
  reply = @move.void_receipt(paper.id)
  expect outcome(reply) == @answer_to_voiding(paper)
  if reply.status() == 204 {
    @receipts.retain(other => other != paper)
    @voided_receipts.push(paper)
  }

  reply.status()
}

// Returns the editor's client, and the path of the thing's line on the inventory.
fn World.line_for(self, editor: Editor, thing: Thing) -> (TestClient, Text) {
  shipment = @shipment(@leg_of(thing) else thing.first_leg)
  client = if editor == :mover { shipment.mover } else { @move.officer }
  (client, shipment.line_path(thing.tag))
}

// What an editor is told, given the status of the line that they edit.
table edit_status(editor: Editor, status: Str, is_left_to_officer: Bool, is_strike: Bool) -> Int {
  _        | "unlisted"        | _    | _     => 404
  :mover   | _                 | true | _     => 403
  _        | "awaiting_pickup" | _    | _     => 204
  :mover   | _                 | _    | _     => 403
  :officer | _                 | _    | false => 204
  :officer | _                 | _    | true  => 409
}

fn World.correct(edit self, thing: Thing, editor: Editor, correction: Correction) -> Int {
  (client, path) = @line_for(editor, thing)
  (weight_lb, description) = (thing.weight_lb * 128, "Seen on day {@today}")
  is_work_equipment = @lines.get(thing)?.is_work_equipment != true
  patch = match correction {
    :reweigh => json.object().put("weight_lb", weight_lb)
    :flip_exemption => json.object().put("is_work_equipment", is_work_equipment)
    :describe => json.object().put("description", description)
  }

  status = client.patch(path, patch.finish()).status()
  expect status == edit_status(editor, @status(thing), @is_left_to_officer(thing), is_strike: false)
  if status == 204 {
    @lines[thing].editors.push(editor)
    match correction {
      :reweigh => @lines[thing].weight_lb = weight_lb
      :flip_exemption => @lines[thing].is_work_equipment = is_work_equipment
      :describe => @lines[thing].description = description
    }
  }

  status
}

fn World.strike(edit self, thing: Thing, editor: Editor) -> Int {
  (client, path) = @line_for(editor, thing)
  status = client.delete(path).status()
  expect status == edit_status(editor, @status(thing), @is_left_to_officer(thing), is_strike: true)
  if status == 204 {
    line = @lines[thing]
    shipment = @shipment(line.leg)
    @strikes.push(Strike {
      tag: thing.tag,
      shipment_id: shipment.id,
      description: line.description,
      weight_lb: line.weight_lb,
      is_work_equipment: line.is_work_equipment,
      struck_by: if editor == :mover { shipment.mover_id } else { officer_id },
    })

    @listed.retain(other => other != thing)
    _ = @lines.swap_remove(thing)
  }

  status
}

fn World.client(self, by: Claimant) -> TestClient {
  if by == :family { @move.family } else { @move.officer }
}

fn worth(thing: Thing) -> Int { thing.weight_lb * 100 }

// Checks that the reply has the first of these faults that applies. Returns whether none does.
fn World.is_accepted(self, reply: Reply, thing: Thing, faults: [(Bool, Str)]) -> Bool {
  first = if @listed.has(thing) {
    faults.first_where(((applies, _)) => applies)?.1 else return true
  } else {
    "409 unknown_tag"
  }

  expect outcome(reply) == "{first} {thing.tag}"
  false
}

fn World.file(edit self, thing: Thing, by: Claimant, hour: Hour) -> Int {
  is_late = @leg_of(thing) is some(leg)
    and @first_day(leg) is some(day)
    and (@today, hour == :noon) >= (day + claim_days + 1, true)
  set_clock("{date_of(@today)}T{hour.time}Z")
  reply = @move.file(@client(by), [(thing.tag, worth(thing))])
  if @is_accepted(reply, thing, [
    (@status(thing) != "missing", "409 not_missing"),
    (@standing(thing) is not none, "409 already_claimed"),
    (is_late and by == :family, "409 too_late"),
  ]) {
    expect reply.status() == 201
    item = @expected(thing)
    form = SeenClaim {
      tag: thing.tag,
      status: "open",
      claimed_cents: worth(thing),
      shipment_id: item.shipment_id,
      description: item.description,
      mover_id: item.last_mover_id,
      mover_name: item.last_mover_name,
      filed_by: by.id,
      filed_on: date_of(@today),
      is_late,
    }

    @claims.push(ClaimPaper { thing, form })
  }

  reply.status()
}

fn World.settle(edit self, thing: Thing, offer: Offer) -> Int {
  cents = match offer {
    :nothing => 0
    :half => worth(thing) / 2
    :all => worth(thing)
    :too_much => worth(thing) + 1
  }

  reply = @move.settle(@move.officer, [(thing.tag, cents)])
  if @is_accepted(reply, thing, [
    (not @has_open_claim(thing), "409 no_open_claim"),
    (offer == :too_much, "409 over_claim"),
  ]) {
    expect reply.status() == 204
    edit form = @claims[@standing(thing) else panic("it's open")].form
    form.paid_cents = cents
    form.settled_by = officer_id
    form.settled_on = date_of(@today)
  }

  reply.status()
}

fn World.withdraw(edit self, thing: Thing, by: Claimant) -> Int {
  reply = @move.withdraw(@client(by), [thing.tag])
  if @is_accepted(reply, thing, [
    (@standing(thing) is none, "409 no_claim"),
    (by == :family and not @has_open_claim(thing), "403 officer_only"),
  ]) {
    expect reply.status() == 204
    @claims[@standing(thing) else panic("it stands")].form.withdrawn_by = by.id
  }

  reply.status()
}

// ## Comparing

fn World.compare(self) {
  items = @listed.map(thing => @expected(thing))
  expect @move.items() == items
  missing =
    items.filter(item => item.status == "missing").sorted_by(item => item.claim_due_on else "")
  expect items_in(@move.officer.get("/missing-items")) == missing
  for _, Carrier { shipment, .. } in @carriers {
    expect items_in(shipment.mover.get("/shipments/{shipment.id}/items"))
      == items.filter(item => item.shipment_id == shipment.id)
  }

  expect json.decode<Strikes>(@move.family.get("/moves/{@move.id}/strikes").body).items == @strikes

  summary = @move.summary()
  for status in ["awaiting_pickup", "in_care", "delivered", "missing"] {
    expect summary.int_at("items.{status}") == items.count(item => item.status == status)
  }

  exempt_lb = items.filter(item => item.is_work_equipment).sum(item => item.weight_lb)
  counted_lb = items.filter(item => not item.is_work_equipment).sum(item => item.weight_lb)
  expect summary.int_at("weight.total_lb") == exempt_lb + counted_lb
  expect summary.int_at("weight.exempt_lb") == exempt_lb
  expect summary.int_at("weight.counted_lb") == counted_lb
  expect summary.int_at("weight.excess_lb") == max(counted_lb - allowance_lb, 0)
  @compare_claims(missing, summary)
}

fn World.compare_claims(self, missing: [SeenItem], summary: Reply) {
  claims = @claims.map(paper => @expected_claim(paper))
  open = claims.filter(seen => seen.status == "open")
  standing = claims.filter(seen => seen.status != "withdrawn")
  expect @move.claims() == claims
  expect claims_in(@move.officer.get("/claims?status=open")) == open
  expect summary.int_at("claims.open_cents") == open.sum(seen => seen.claimed_cents)
  expect summary.int_at("claims.paid_cents") == standing.sum(seen => seen.paid_cents else 0)
  for claimed in [false, true] {
    expect items_in(@move.family.get("/missing-items?claimed={claimed}"))
      == missing.filter(item => standing.any(seen => seen.tag == item.tag) == claimed)
  }
}

test "the server agrees with a pile of signed papers" (actions: Actions) {
  set_time_limit(5m)
  with_server(() => {
    var world = World.new()
    for action in actions {
      _ = world.act(action)
      world.compare()
    }
  })
}

test "the server agrees with the papers, starting from claims of every status" (actions: Actions) {
  set_time_limit(5m)
  with_server(() => {
    var world = World.new()
    opening: List<Action> = [
      :lose_all(:main, 0),
      :file(:sofa, :family, :noon),
      :file(:desk, :family, :noon),
      :file(:manuals, :officer, :noon),
      :settle(:manuals, :half),
      :deliver(:urgent, :crib, :desk, 4),
      :file(:crib, :family, :noon),
      :withdraw(:crib, :family),
    ]
    for action in opening { _ = world.act(action) }
    expect world.move.claims().map(seen => seen.status)
      == ["open", "recovered", "settled", "withdrawn"]
    for action in actions {
      _ = world.act(action)
      world.compare()
    }
  })
}

// Generated actions seldom get this far, so these stories say what each step is answered.
fn play(story: [(Action, Int)]) {
  with_server(() => {
    var world = World.new()
    for (action, status) in story {
      expect world.act(action) == status
      world.compare()
    }
  })
}

test "papers that are entered late keep their own dates, but can't go out of order" {
  play([
    (:transfer(:piano, :from_storage), 204),
    (:pick_up(:desk, :main, 0), 201),
    (:hand_over(:main, :manuals, 2), 409),
    (:hand_over(:main, :manuals, 2), 201),
    (:pick_up(:sofa, :main, 0), 409),
    (:hand_over(:from_storage, :canoe, 0), 201),
    (:deliver(:main, :sofa, :piano, 2), 409),
    (:deliver(:main, :sofa, :piano, 2), 201),
    (:lose_all(:urgent, 4), 201),
    (:deliver(:main, :desk, none, 4), 201),
    (:void_latest(:main), 204),
    (:void_latest(:urgent), 204),
    (:lose_all(:urgent, 0), 201),
    (:deliver(:urgent, :lamp, :sofa, 2), 409),
    (:deliver(:urgent, :lamp, :sofa, 2), 201),
  ])
}

test "a receipt that's entered after a delivery counts if it's dated by then" {
  play([
    (:deliver(:urgent, :lamp, :desk, 0), 201),
    (:pick_up(:desk, :main, 0), 409),
    (:pick_up(:desk, :main, 2), 201),
    (:pick_up(:lamp, :urgent, 2), 409),
    (:pick_up(:lamp, :urgent, 4), 201),
    (:lose_all(:main, 0), 201),
    (:hand_over(:main, :manuals, 1), 201),
    (:void_receipt(0), 409),
    (:file(:sofa, :family, :noon), 201),
    (:hand_over(:main, :manuals, 4), 409),
    (:void_latest(:urgent), 204),
    (:void_receipt(1), 204),
  ])
}

test "corrections and strikes change the weight, and never hide a loss" {
  play([
    (:correct(:canoe, :mover, :flip_exemption), 403),
    (:correct(:canoe, :officer, :flip_exemption), 204),
    (:strike(:lamp, :mover), 204),
    (:list(:lamp, :main), 201),
    (:correct(:lamp, :mover, :reweigh), 204),
    (:deliver(:main, :desk, none, 0), 201),
    (:strike(:desk, :officer), 409),
    (:strike(:lamp, :officer), 409),
    (:correct(:desk, :officer, :describe), 204),
    (:correct(:manuals, :officer, :flip_exemption), 204),
    (:transfer(:desk, :urgent), 409),
    (:void_latest(:main), 204),
    (:strike(:desk, :mover), 403),
    (:strike(:desk, :officer), 204),
    (:transfer(:piano, :from_storage), 204),
    (:lose_all(:from_storage, 0), 201),
  ])
}

test "an officer's correction follows its line, and ends with it" {
  play([
    (:correct(:lamp, :officer, :describe), 204),
    (:correct(:lamp, :mover, :reweigh), 403),
    (:correct(:desk, :mover, :reweigh), 204),
    (:transfer(:lamp, :storage), 204),
    (:strike(:lamp, :mover), 403),
    (:correct(:lamp, :officer, :reweigh), 204),
    (:strike(:lamp, :officer), 204),
    (:list(:lamp, :storage), 201),
    (:strike(:lamp, :mover), 204),
  ])
}

test "receipts are voided from the last back, and each item returns to its own mover before" {
  play([
    (:hand_over(:main, :manuals, 0), 201),
    (:hand_over(:main, :lamp, 0), 201),
    (:void_receipt(1), 409),
    (:void_receipt(0), 204),
    (:void_receipt(0), 409),
    (:hand_over(:main, :lamp, 4), 201),
    (:transfer(:sofa, :urgent), 204),
    (:deliver(:urgent, :sofa, :desk, 0), 201),
    (:void_receipt(0), 409),
    (:void_latest(:urgent), 204),
    (:void_receipt(0), 204),
    (:void_receipt(2), 204),
    (:correct(:desk, :mover, :reweigh), 403),
  ])
}

test "a voided receipt stores nothing, but keeps its tags from every mover's edits" {
  play([
    (:hand_over(:storage, :piano, 0), 201),
    (:void_receipt(0), 204),
    (:transfer(:canoe, :main), 409),
    (:void_receipt(1), 204),
    (:transfer(:canoe, :main), 204),
    (:strike(:canoe, :mover), 403),
    (:strike(:canoe, :officer), 204),
    (:void_receipt(1), 409),
    (:list(:canoe, :urgent), 201),
    (:correct(:canoe, :mover, :describe), 403),
    (:correct(:lamp, :mover, :describe), 204),
    (:pick_up(:canoe, :urgent, 0), 201),
    (:void_receipt(0), 204),
  ])
}

test "a mover signs again for what it holds only to take it into its warehouse" {
  play([
    (:share_mover(:storage, :main), 200),
    (:share_mover(:from_storage, :main), 200),
    (:transfer(:sofa, :storage), 204),
    (:pick_up(:sofa, :storage, 0), 201),
    (:transfer(:sofa, :main), 409),
    (:transfer(:sofa, :from_storage), 204),
    (:pick_up(:sofa, :from_storage, 0), 409),
    (:transfer(:sofa, :storage), 204),
    (:pick_up(:sofa, :storage, 0), 409),
    (:hand_over(:storage, :piano, 0), 201),
    (:void_receipt(0), 204),
    (:share_mover(:storage, :main), 200),
    (:pick_up(:sofa, :storage, 0), 409),
    (:void_receipt(1), 204),
    (:pick_up(:sofa, :storage, 0), 201),
  ])
}

test "an item can come with any shipment, unless it's on a storage one now" {
  play([
    (:deliver(:main, :sofa, :piano, 0), 409),
    (:transfer(:lamp, :storage), 204),
    (:deliver(:main, :sofa, :lamp, 0), 409),
    (:transfer(:piano, :from_storage), 204),
    (:deliver(:main, :sofa, :piano, 0), 201),
    (:transfer(:piano, :storage), 409),
  ])
}

test "a claim outlasts its deadline and its item's return, but a family can't file it again late" {
  play([
    (:lose_all(:main, 1), 201),
    (:file(:sofa, :family, :noon), 201),
    (:deliver(:urgent, :crib, :sofa, 0), 201),
    (:settle(:sofa, :all), 409),
    (:withdraw(:sofa, :family), 403),
    (:void_latest(:main), 409),
    (:void_latest(:urgent), 204),
    (:void_receipt(2), 409),
    (:settle(:sofa, :too_much), 409),
    (:correct(:sofa, :officer, :describe), 204),
    (:file(:desk, :family, :before_noon), 201),  // It's the day after the deadline.
    (:withdraw(:sofa, :family), 204),
    (:file(:sofa, :family, :before_noon), 409),
    (:file(:sofa, :officer, :noon), 201),
    (:settle(:sofa, :all), 204),
  ])
}

test "a late receipt is taken once its items' claims are settled or withdrawn" {
  play([
    (:lose_all(:main, 0), 201),
    (:file(:desk, :family, :noon), 201),
    (:pick_up(:desk, :main, 2), 409),
    (:settle(:desk, :half), 204),
    (:pick_up(:desk, :main, 4), 201),
    (:void_receipt(0), 409),
    (:lose_all(:urgent, 0), 201),
    (:file(:lamp, :family, :noon), 201),
    (:withdraw(:lamp, :family), 204),
    (:pick_up(:lamp, :urgent, 3), 201),
    (:withdraw(:desk, :officer), 204),
    (:file(:desk, :officer, :noon), 201),
  ])
}

test "a withdrawn claim has nothing to do with a new item that takes its tag" {
  play([
    (:lose_all(:main, 0), 201),
    (:file(:desk, :family, :noon), 201),
    (:withdraw(:desk, :family), 204),
    (:void_latest(:main), 204),
    (:strike(:desk, :officer), 204),
    (:list(:desk, :urgent), 201),
    (:pick_up(:desk, :urgent, 0), 201),
    (:lose_all(:urgent, 0), 201),
    (:file(:desk, :family, :noon), 201),
    (:deliver(:main, :sofa, :desk, 0), 201),
    (:void_latest(:main), 204),
  ])
}
