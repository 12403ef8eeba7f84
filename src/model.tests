// A plain model of a move, which keeps the signed papers and works everything out from them. It
// sends no requests, and has to stay independent of the server's rules, so it calls none of them.
import json
import ./scene { SeenClaim, SeenItem }

pub type Leg = urgent | main | storage | from_storage

// Each weight is a power of two, so that no two mistakes in the total can cancel out.
pub table Thing | tag: Str | first_leg: Leg | weight_lb: Int | is_picked_up: Bool {
  lamp          | "AIR-2"  | :urgent        | 16             | false
  manuals       | "RED-3"  | :main          | 32             | true
  crib          | "AIR-1"  | :urgent        | 64             | true
  sofa          | "RED-1"  | :main          | 128            | true
  desk          | "RED-2"  | :main          | 256            | false
  piano         | "NTS-1"  | :storage       | 512            | true
  canoe         | "NTS-2"  | :storage       | 1024           | true
}

pub const allowance_lb = 1000
pub const claim_days = 10
const officer_id = 1
const family_id = 2

pub type Editor = mover | officer

pub table Claimant | id: Int {
  family           | family_id
  officer          | officer_id
}

pub table Hour | time: Str {
  before_noon  | "11:59:59"
  noon         | "12:00:00"
}

pub data Line {
  leg: Leg,
  description: Text,
  weight_lb: Int,
  is_work_equipment: Bool,
  editors: List<Editor> = [],
}

// A leg's shipment, and the mover who has it now.
pub data Carrier { shipment_id: Int, mover_id: Int, mover_name: Text }

pub data MoverPaper {
  id: Int,
  leg: Leg,
  mover_id: Int,
  mover_name: Text,
  day: Int,
  things: List<Thing>,
}

pub data FamilyPaper { id: Int, leg: Leg, day: Int, things: List<Thing> }

pub data Strike is json.Json {
  tag: Text,
  shipment_id: Int,
  description: Text,
  weight_lb: Int,
  is_work_equipment: Bool,
  struck_by: Int,
}

// Its `status` and `recovered_on` aren't kept up, since they follow from the other papers.
pub data ClaimPaper { thing: Thing, form: SeenClaim }

pub data Model {
  carriers: Map<Leg, Carrier> = Map(),
  today: Int = 4,
  listed: List<Thing> = [],  // In the order of the inventory.
  lines: Map<Thing, Line> = Map(),
  receipts: List<MoverPaper> = [],
  voided_receipts: List<MoverPaper> = [],
  deliveries: List<FamilyPaper> = [],
  voided_deliveries: List<FamilyPaper> = [],
  strikes: List<Strike> = [],
  claims: List<ClaimPaper> = [],
}

// Day 1 is January 1, and day 32 is February 1.
pub fn date_of(day: Int) -> Text {
  if day <= 31 { "2027-01-{day.zero_pad(2)}" } else { "2027-02-{(day - 31).zero_pad(2)}" }
}

pub fn worth(thing: Thing) -> Int { thing.weight_lb * 100 }

// ## What the papers say

pub fn Model.leg_of(self, thing: Thing) -> Leg? { @lines.get(thing)?.leg }
fn Model.on(self, leg: Leg) -> List<Thing> { @listed.filter(thing => @leg_of(thing) == leg) }

fn Model.last_receipt(self, thing: Thing) -> MoverPaper? {
  @receipts.last_where(paper => paper.things.has(thing))
}

fn Model.arrival_day(self, thing: Thing) -> Int? {
  @deliveries.first_where(paper => paper.things.has(thing))?.day
}

fn Model.first_day(self, leg: Leg) -> Int? {
  @deliveries.filter(paper => paper.leg == leg).map(paper => paper.day).min()
}

fn Model.status(self, thing: Thing) -> Text {
  leg = @leg_of(thing) else return "unlisted"
  if @arrival_day(thing) is not none { return "delivered" }
  if @first_day(leg) is not none { return "missing" }
  if @last_receipt(thing) is not none { "in_care" } else { "awaiting_pickup" }
}

fn Model.is_under_way(self, thing: Thing) -> Bool {
  @status(thing) is "awaiting_pickup" | "in_care"
}

fn Model.is_stored(self, thing: Thing) -> Bool {
  @receipts.any(paper => paper.leg == :storage and paper.things.has(thing))
}

fn Model.is_left_to_officer(self, thing: Thing) -> Bool {
  (@lines.get(thing) is some(line) and line.editors.has(:officer))
    or @voided_deliveries.any(paper => @leg_of(thing) == paper.leg)
    or @voided_receipts.any(paper => paper.things.has(thing))
}

pub fn Model.still_on(self, leg: Leg, except: Thing) -> List<Thing> {
  @on(leg).filter(thing => thing != except and @status(thing) != "delivered")
}

fn Model.is_signed_after(self, things: [Thing], day: Int) -> Bool {
  @receipts.any(paper => paper.day > day and things.any(thing => paper.things.has(thing)))
}

pub fn Model.expected(self, thing: Thing) -> SeenItem {
  (line, status, receipt) = (@lines[thing], @status(thing), @last_receipt(thing))
  due_day = @first_day(line.leg)
  SeenItem {
    tag: thing.tag,
    shipment_id: @carriers[line.leg].shipment_id,
    description: line.description,
    weight_lb: line.weight_lb,
    is_work_equipment: line.is_work_equipment,
    status,
    last_mover_id: receipt?.mover_id,
    last_mover_name: receipt?.mover_name,
    last_signed_on: receipt.map(paper => date_of(paper.day)),
    expected_on: due_day.map(date_of),
    delivered_on: @arrival_day(thing).map(date_of),
    claim_due_on: if status == "missing" {
      due_day.map(day => date_of(day + claim_days))
    } else {
      none
    },
  }
}

// Returns the position of the thing's standing claim.
fn Model.standing(self, thing: Thing) -> Int? {
  @claims.find_where(paper => paper.thing == thing and paper.form.withdrawn_by is none)
}

pub fn Model.expected_claim(self, paper: ClaimPaper) -> SeenClaim {
  if paper.form.withdrawn_by is not none { return SeenClaim { ..paper.form, status: "withdrawn" } }
  status = match @status(paper.thing) {
    "missing" | "delivered" if paper.form.settled_by is not none => "settled"
    "missing" => "open"
    "delivered" => "recovered"
    else => panic("a claim stands on an item that's under way")
  }

  // Until a claim is settled, it names whoever has last signed for its item by now.
  SeenClaim {
    ..paper.form,
    status,
    mover_id: if status == "settled" {
      paper.form.mover_id
    } else {
      @last_receipt(paper.thing)?.mover_id
    },
    recovered_on: @arrival_day(paper.thing).map(date_of),
  }
}

fn Model.has_open_claim(self, thing: Thing) -> Bool {
  @claims.any(paper => paper.thing == thing and @expected_claim(paper).status == "open")
}

fn Model.has_unsettled_claim(self, thing: Thing) -> Bool {
  @standing(thing) is some(at) and @claims[at].form.settled_by is none
}

fn Model.is_late(self, thing: Thing, hour: Hour) -> Bool {
  @leg_of(thing) is some(leg)
    and @first_day(leg) is some(day)
    and (@today, hour == :noon) >= (day + claim_days + 1, true)
}

// ## What each request should be answered

pub fn Model.may_list(self, thing: Thing, leg: Leg) -> Bool {
  not @listed.has(thing) and leg != :from_storage and @first_day(leg) is none
}

pub fn Model.may_transfer(self, thing: Thing, leg: Leg) -> Bool {
  could_count_twice = @is_stored(thing) and leg is :urgent | :main
  @is_under_way(thing) and @first_day(leg) is none and not could_count_twice
}

pub fn Model.may_deliver(self, leg: Leg, things: [Thing], day: Int) -> Bool {
  if leg == :storage or things.any(thing => @status(thing) is "delivered" | "unlisted") {
    return false
  }

  if @is_signed_after(things, day) or @is_signed_after(@on(leg), day) { return false }
  if @first_day(leg) is some(first) and day < first { return false }
  if not things.is_empty() { return things.any(thing => @leg_of(thing) == leg) }
  @on(leg).any(thing => @is_under_way(thing))
}

// Returns the first fault that a receipt with this date would have for this thing.
fn Model.fault_in_signing(self, thing: Thing, leg: Leg, day: Int) -> Text? {
  if @leg_of(thing) != leg { return "unknown_tag" }
  if day > min(@first_day(leg) else day, @arrival_day(thing) else day) {
    return if @status(thing) == "missing" { "declared_missing" } else { "already_delivered" }
  }

  if @last_receipt(thing) is some(last) and last.mover_id == @carriers[leg].mover_id {
    if leg != :storage or last.leg == :storage { return "already_signed" }
  }

  if @is_signed_after([thing], day) { return "out_of_order" }
  none
}

pub fn Model.answer_to_signing(self, leg: Leg, things: [Thing], day: Int) -> Text {
  if things.is_empty() { return "400 no_tags" }
  for thing in things {
    if @fault_in_signing(thing, leg, day) is some(fault) { return "409 {fault} {thing.tag}" }
  }

  claimed = things.first_where(thing => @has_unsettled_claim(thing)) else return "201"
  "409 already_claimed {claimed.tag}"
}

pub fn Model.answer_to_voiding_receipt(self, paper: MoverPaper) -> Text {
  if paper.things.any(thing => @last_receipt(thing) != paper) { return "409 not_latest" }
  for thing in paper.things {
    if @status(thing) == "delivered" { return "409 already_delivered {thing.tag}" }
    if @status(thing) == "missing" { return "409 declared_missing {thing.tag}" }
  }

  "204"
}

// Returns the things whose claims keep the leg's latest delivery from being voided.
pub fn Model.claims_resting_on_delivery(self, leg: Leg) -> List<Thing> {
  is_first = @deliveries.count(paper => paper.leg == leg) == 1
  @on(leg).filter(thing => is_first and @standing(thing) is not none)
}

// What an editor is told, given the status of the line that they edit.
table edit_status(editor: Editor, status: Str, is_left_to_officer: Bool, is_strike: Bool) -> Int {
  _        | "unlisted"        | _    | _     => 404
  :mover   | _                 | true | _     => 403
  _        | "awaiting_pickup" | _    | _     => 204
  :mover   | _                 | _    | _     => 403
  :officer | _                 | _    | false => 204
  :officer | _                 | _    | true  => 409
}

pub fn Model.status_for_edit(self, thing: Thing, editor: Editor, is_strike: Bool) -> Int {
  edit_status(editor, @status(thing), @is_left_to_officer(thing), is_strike)
}

// Returns the refusal for the first of these faults that applies, or else `success`.
fn Model.first_fault(self, thing: Thing, success: Str, faults: [(Bool, Str)]) -> Text {
  if not @listed.has(thing) { return "409 unknown_tag {thing.tag}" }
  (_, fault) = faults.first_where(((applies, _)) => applies) else return success
  "{fault} {thing.tag}"
}

pub fn Model.answer_to_filing(self, thing: Thing, by: Claimant, hour: Hour) -> Text {
  @first_fault(thing, "201", [
    (@status(thing) != "missing", "409 not_missing"),
    (@standing(thing) is not none, "409 already_claimed"),
    (@is_late(thing, hour) and by == :family, "409 too_late"),
  ])
}

pub fn Model.answer_to_settling(self, thing: Thing, cents: Int) -> Text {
  @first_fault(thing, "204", [
    (not @has_open_claim(thing), "409 no_open_claim"),
    (cents > worth(thing), "409 over_claim"),
  ])
}

pub fn Model.answer_to_withdrawing(self, thing: Thing, by: Claimant) -> Text {
  @first_fault(thing, "204", [
    (@standing(thing) is none, "409 no_claim"),
    (by == :family and not @has_open_claim(thing), "403 officer_only"),
  ])
}

// ## Entering the papers that take some filling in

pub fn Model.list(edit self, thing: Thing, leg: Leg, is_work_equipment: Bool) {
  description = "Carton {thing.tag}"
  @listed.push(thing)
  @lines[thing] = Line { leg, description, weight_lb: thing.weight_lb, is_work_equipment }
}

pub fn Model.sign(edit self, receipt_id: Int, leg: Leg, things: [Thing], day: Int) {
  Carrier { mover_id, mover_name, .. } = @carriers[leg]
  @receipts.push(MoverPaper { id: receipt_id, leg, mover_id, mover_name, day, things })
}

pub fn Model.strike(edit self, thing: Thing, editor: Editor) {
  line = @lines[thing]
  carrier = @carriers[line.leg]
  @strikes.push(Strike {
    tag: thing.tag,
    shipment_id: carrier.shipment_id,
    description: line.description,
    weight_lb: line.weight_lb,
    is_work_equipment: line.is_work_equipment,
    struck_by: if editor == :mover { carrier.mover_id } else { officer_id },
  })

  @listed.retain(other => other != thing)
  _ = @lines.swap_remove(thing)
}

pub fn Model.file(edit self, thing: Thing, by: Claimant, hour: Hour) {
  item = @expected(thing)
  form = SeenClaim {
    tag: thing.tag,
    status: "open",
    claimed_cents: worth(thing),
    shipment_id: item.shipment_id,
    description: item.description,
    mover_id: item.last_mover_id,
    mover_name: item.last_mover_name,
    filed_by: by.id,
    filed_on: date_of(@today),
    is_late: @is_late(thing, hour),
  }

  @claims.push(ClaimPaper { thing, form })
}

pub fn Model.settle(edit self, thing: Thing, cents: Int) {
  edit form = @claims[@standing(thing) else panic("it's open")].form
  form.paid_cents = cents
  form.settled_by = officer_id
  form.settled_on = date_of(@today)
}

pub fn Model.withdraw(edit self, thing: Thing, by: Claimant) {
  @claims[@standing(thing) else panic("it stands")].form.withdrawn_by = by.id
}
