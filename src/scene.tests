// Helpers for tests that run the real server beside an empty database, on a simulated network and
// clock. The clock starts on 2027-03-01, just after 09:00 UTC.
import json
import keys { FakeKeys }
import time
import server/db { Schema }
import server/scenarios { Reply, TestClient, as_user, move_clock }
import server/test_db
import ./database
import ./main

const admin_token: Str = "the admin's token for tests"

// The test database accepts any client, so its password is empty.
pub fn fake_keys() -> FakeKeys {
  FakeKeys.with_keys([("DATABASE_URL", "".bytes), ("ADMIN_TOKEN", admin_token.bytes)])
}

pub fn with_server(scene: fn()) { test_db.run(main.main, database.Migrations.steps, scene) }

pub fn set_clock(to: Str) {
  move_clock((time.parse(to) else panic("not a time")) - Clock.now())
}

fn with_token(name: Str, token: Str) -> TestClient {
  as_user(name).with_header("authorization", "Bearer {token}")
}

pub fn admin() -> TestClient { with_token("admin", admin_token) }

pub data Party { id: Int, client: TestClient }

pub fn add_party(name: Str, role: Str) -> Party {
  body = json.object().put("name", name).put("role", role).finish()
  id = admin().post("/accounts", body).int_at("id")
  Party { id, client: with_token(name, admin().post("/accounts/{id}/token", "").text_at("token")) }
}

pub data TestMove { id: Int, officer: TestClient, family: TestClient }
pub data TestShipment { id: Int, mover_id: Int, mover: TestClient }

// Opens a move for a new family.
pub fn new_move(name: Str, allowance_lb: Int = 1000) -> TestMove {
  (officer, family) = (add_party("Officer for {name}", "officer").client, add_party(name, "family"))
  body = json.object().put("family_id", family.id).put("allowance_lb", allowance_lb).finish()
  TestMove { id: officer.post("/moves", body).int_at("id"), officer, family: family.client }
}

// Books a shipment with a new mover.
pub fn TestMove.book(self, kind: Str, mover_name: Str) -> TestShipment {
  @book_with(kind, add_party(mover_name, "mover"))
}

pub fn TestMove.book_with(self, kind: Str, mover: Party) -> TestShipment {
  body = json.object().put("kind", kind).put("mover_id", mover.id).finish()
  TestShipment {
    id: @officer.post("/moves/{@id}/shipments", body).int_at("id"),
    mover_id: mover.id,
    mover: mover.client,
  }
}

// Assigns a shipment to a new mover.
pub fn TestMove.hand_over(self, shipment: TestShipment, mover_name: Str) -> TestShipment {
  mover = add_party(mover_name, "mover")
  body = json.object().put("mover_id", mover.id).finish()
  expect @officer.put("/shipments/{shipment.id}/mover", body).status() == 200
  TestShipment { id: shipment.id, mover_id: mover.id, mover: mover.client }
}

pub fn TestMove.summary(self) -> Reply { @family.get("/moves/{@id}") }

data Line is json.Json { tag: Text, description: Text, weight_lb: Int, is_work_equipment: Bool }

// Has the mover put these tags on the inventory.
pub fn TestShipment.list(
  self,
  tags: [Str],
  weight_lb: Int = 100,
  is_work_equipment: Bool = false,
) -> Reply {
  lines = tags.map(tag => Line { tag, description: "Carton {tag}", weight_lb, is_work_equipment })
  @mover.post("/shipments/{@id}/items", json.object().put("items", lines).finish())
}

// The path by which an item is corrected or struck.
pub fn TestShipment.line_path(self, tag: Str) -> Text { "/shipments/{@id}/items/{tag}" }

fn signature(tags: [Str], signed_on: Str) -> Text {
  json.object().put("signed_by", "Sam").put("signed_on", signed_on).put("tags", tags).finish()
}

pub fn TestShipment.sign(self, tags: [Str], signed_on: Str) -> Reply {
  @mover.post("/shipments/{@id}/receipts", signature(tags, signed_on))
}

pub fn TestMove.deliver(self, shipment: TestShipment, tags: [Str], signed_on: Str) -> Reply {
  @family.post("/shipments/{shipment.id}/deliveries", signature(tags, signed_on))
}

pub fn TestMove.transfer(self, onto: TestShipment, tags: [Str]) -> Reply {
  @officer.post("/shipments/{onto.id}/transfers", json.object().put("tags", tags).finish())
}

pub fn TestMove.void_delivery(self, delivery_id: Int) -> Reply {
  @officer.post("/moves/{@id}/deliveries/{delivery_id}/void", "")
}

pub fn TestMove.void_receipt(self, receipt_id: Int) -> Reply {
  @officer.post("/moves/{@id}/receipts/{receipt_id}/void", "")
}

data Demand is json.Json { tag: Text, claimed_cents: Int }

// Claims each tag for that many cents.
pub fn TestMove.file(self, by: TestClient, amounts: [(Str, Int)]) -> Reply {
  lines = amounts.map(((tag, claimed_cents)) => Demand { tag, claimed_cents })
  by.post("/moves/{@id}/claims", json.object().put("items", lines).finish())
}

data Payment is json.Json { tag: Text, paid_cents: Int }

pub fn TestMove.settle(self, by: TestClient, amounts: [(Str, Int)]) -> Reply {
  lines = amounts.map(((tag, paid_cents)) => Payment { tag, paid_cents })
  by.post("/moves/{@id}/settlements", json.object().put("items", lines).finish())
}

pub fn TestMove.withdraw(self, by: TestClient, tags: [Str]) -> Reply {
  by.post("/moves/{@id}/withdrawals", json.object().put("tags", tags).finish())
}

// Books a shipment, whose mover lists these tags at 100 lb each and picks them up on 2023-06-01.
pub fn TestMove.ship(self, kind: Str, mover_name: Str, tags: [Str]) -> TestShipment {
  shipment = @book(kind, mover_name)
  expect shipment.list(tags).status() == 201 and shipment.sign(tags, "2023-06-01").status() == 201
  shipment
}

// Returns a reply's status, and the code and the field of a refusal that has them, as in "201" or
// "409 unknown_tag RED-1".
pub fn outcome(reply: Reply) -> Text {
  refused = json.try_decode<Refused>(reply.body) else Refused {}
  "{reply.status()} {refused.code} {refused.field}".words().list().join(" ")
}

data Refused is json.Json { code: Text = "", field: Text = "" }

pub data SeenItem is json.Json {
  tag: Text,
  shipment_id: Int,
  description: Text,
  weight_lb: Int,
  is_work_equipment: Bool,
  status: Text,
  last_mover_id: Int?,
  last_mover_name: Text?,
  last_signed_on: Text?,
  expected_on: Text?,
  delivered_on: Text?,
  claim_due_on: Text?,
}

data Listed is json.Json { items: List<SeenItem> }

pub fn items_in(reply: Reply) -> List<SeenItem> { json.decode<Listed>(reply.body).items }

pub fn TestMove.items(self) -> List<SeenItem> { items_in(@family.get("/moves/{@id}/items")) }

pub fn TestMove.item(self, tag: Str) -> SeenItem {
  @items().first_where(item => item.tag == tag) else panic("no item has that tag")
}

pub data SeenClaim is json.Json {
  tag: Text,
  status: Text,
  claimed_cents: Int,
  shipment_id: Int,
  description: Text,
  mover_id: Int?,
  mover_name: Text?,
  filed_by: Int,
  filed_on: Text,
  is_late: Bool,
  paid_cents: Int? = none,
  settled_by: Int? = none,
  settled_on: Text? = none,
  withdrawn_by: Int? = none,
  recovered_on: Text? = none,
}

data ListedClaims is json.Json { items: List<SeenClaim> }

pub fn claims_in(reply: Reply) -> List<SeenClaim> { json.decode<ListedClaims>(reply.body).items }

pub fn TestMove.claims(self) -> List<SeenClaim> { claims_in(@family.get("/claims")) }
