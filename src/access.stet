// Who is calling, and which rows they may reach. A statement takes each table from one of these
// functions, so a handler can't forget whose the rows are.

import error
import json { Json }
import keys
import sql { Row }
import server/auth
import server/db { Tx }
import server/http { SignedIn, Staff }
import server/row
import server/row_ids
import server/tables
import server/verbs
import ./core/claiming { Claimant }
import ./core/listing { Editor, Elsewhere }
import ./core/tag { Tag }
import ./records { ClaimDetail, ItemDetail, Move, Shipment }

// ## Callers

// The library knows a role by its position here, which is its rank.
pub type Role = family | mover | officer
pub Role is Json
pub Role is Row

const officer_rank = 2
expect officer_rank == Int(Role.officer)

// The admin hands out tokens, and has no account. Officers can't do that, since whoever has a
// family's token can sign for its deliveries.
pub const admin_rank = officer_rank + 1

pub type Admin = Staff<Text>
pub type OfficerOrAdmin = verbs.HasRole<Text, officer_rank>

// Someone with an account.
pub check User { pub id: Int, role: Role }

// A user who has one of R's roles. A handler takes one of the names below.
pub check Caller<R> { pub user: User }

pub type Officer = Caller<Officers>
pub type Family = Caller<Families>
pub type Mover = Caller<Movers>
pub type MoverOrOfficer = Caller<MoversAndOfficers>
pub type FamilyOrOfficer = Caller<FamiliesAndOfficers>
pub type AnyParty = Caller<AllParties>

pub trait Roles { const allowed: List<Role> }

pub type Officers {}
pub Officers is Roles { allowed = [:officer] }

pub type Families {}
pub Families is Roles { allowed = [:family] }

pub type Movers {}
pub Movers is Roles { allowed = [:mover] }

pub type MoversAndOfficers {}
pub MoversAndOfficers is Roles { allowed = [:mover, :officer] }

pub type FamiliesAndOfficers {}
pub FamiliesAndOfficers is Roles { allowed = [:family, :officer] }

pub type AllParties {}
pub AllParties is Roles { allowed = [:family, :mover, :officer] }

pub Caller<R: Roles> is verbs.Caller<Text> {
  checks = Role.all.filter(role => not R.allowed.has(role)).map(role => role.name)

  fn admit(take by: SignedIn<Text>, _given: (), edit _tx: verbs.NoDatabase) -> Caller<R> {
    role = R.allowed.first_where(role => Int(role) == by.role) else fail error.forbidden()
    Caller { user: User { id: by.id.to_int() else panic("an account's id is a number"), role } }
  }
}

data TokenOwner is Row { id: Int, role: Role }

// The admin's token is a setting. Every other is stored, as its hash.
pub fn sign_in(request: http.SignInRequest, admin_token: keys.Key) -> auth.SignIn<Text> {
  proof = auth.verify_key("ADMIN_TOKEN", request.bearer(), admin_token) catch e {
    return auth.key_unavailable(e)
  }

  if proof is not none {
    return auth.by_proof_lookup(proof, _ => :found("admin", admin_rank))
  }

  auth.by_hash(request.bearer(), hash => {
    owner = Accounts.whole().find_by_token<TokenOwner>("token_hash", hash) else return :unknown
    :found("{owner.id}", Int(owner.role))
  })
}

// ## Accounts

pub type Accounts {}

Accounts is tables.Shared {
  name = "account"
  fixed = ["role"]
}

pub data Account is Json, Row { id: Int, name: Text, role: Role }

pub fn accounts(_: Admin) -> sql.Writable<Accounts, sql.Everyone> { Accounts.rows() }

pub fn directory(_: OfficerOrAdmin) -> sql.Rows<Account> {
  "select id, name, role from {Accounts.rows()}"
}

// Fails with 400 unless the account that an officer named has this role.
pub fn check_role(edit tx: Tx, _: Officer, id: Int, role: Role) {
  found = tx.one<Int>("select id from {Accounts.rows()} where id = {id} and role = {role}")
  error.check(found is not none, "No {role} has that id.", code: "unknown_{role}")
}

// ## Moves and shipments

pub type Moves {}

Moves is tables.Shared {
  name = "move"
  fixed = ["family_id"]
}

pub type Shipments {}

Shipments is tables.Shared {
  name = "shipment"
  fixed = ["move_id", "kind"]
}

pub fn moves(user: User) -> sql.Writable<Moves, sql.Everyone> {
  Moves.rows().where(match user.role {
    :family => "family_id = {user.id}"
    :mover => "false"
    :officer => "true"
  })
}

pub fn shipments(user: User) -> sql.Writable<Shipments, sql.Everyone> {
  Shipments.rows().where(match user.role {
    :family => "move_id in (select move.id from {moves(user)})"
    :mover => "mover_id = {user.id}"
    :officer => "true"
  })
}

// The part of a move that the caller may reach. For a mover that's one shipment, so no route can
// show it another's items or papers, or change them. For anyone else it's the whole move.
pub check OpenMove { pub id: Int, only_shipment_id: Int? }

// The condition for a table whose rows each belong to a move and a shipment.
fn OpenMove.covers<T: sql.Named>(self) -> sql.Where<T> {
  "move_id = {@id} and shipment_id = coalesce({@only_shipment_id}, shipment_id)"
}

// Fails with 404 unless the user may see the move.
pub fn open_move(edit tx: Tx, user: User, id: Int) -> (OpenMove, Move) {
  move = error.found(tx.find<Move>(moves(user), id))
  (OpenMove { id, only_shipment_id: none }, move)
}

// Fails with 404 unless the user may see the shipment.
pub fn open_shipment(edit tx: Tx, user: User, id: Int) -> (OpenMove, Shipment) {
  shipment = error.found(tx.find<Shipment>(shipments(user), id))
  only_shipment_id = match user.role {
    :mover => some(id)
    :family | :officer => none
  }

  (OpenMove { id: shipment.move_id, only_shipment_id }, shipment)
}

// ## Signatures

pub type Receipts {}

Receipts is tables.Shared {
  name = "receipt"
  fixed = ["move_id", "shipment_id", "mover_id", "signed_by", "signed_on", "tags"]
}

pub Receipts is row_ids.Table {
  Key = Int
  fn column() -> row_ids.Column { Receipts.whole().ids_in("id") }
}

pub fn receipts_of(move: OpenMove) -> sql.Writable<Receipts, sql.Everyone> {
  Receipts.rows().restrict_to(move.covers())
}

pub type Deliveries {}

Deliveries is tables.Shared {
  name = "delivery"
  fixed = ["move_id", "shipment_id", "signed_by", "signed_on", "tags"]
}

pub Deliveries is row_ids.Table {
  Key = Int
  fn column() -> row_ids.Column { Deliveries.whole().ids_in("id") }
}

pub fn deliveries_of(move: OpenMove) -> sql.Writable<Deliveries, sql.Everyone> {
  Deliveries.rows().restrict_to(move.covers())
}

// ## Items

pub type ItemRows {}

ItemRows is tables.Shared {
  name = "item"
  fixed = ["move_id", "tag"]
}

pub fn items_of(move: OpenMove) -> sql.Writable<ItemRows, sql.Everyone> {
  ItemRows.rows().restrict_to(move.covers())
}

pub type Strikes {}
Strikes is tables.Shared { name = "strike" }

pub fn strikes_of(move: OpenMove) -> sql.Writable<Strikes, sql.Everyone> {
  Strikes.rows().restrict_to(move.covers())
}

// All that a mover's list can find out about the move's other shipments. It needs this much to
// add `tags`, since tags are unique in the whole move, and the quota is the whole move's too.
pub fn look_elsewhere(edit tx: Tx, move: OpenMove, tags: [Tag]) -> Elsewhere {
  listed = ItemRows.rows().where("move_id = {move.id}")
  Elsewhere {
    taken_tags: Set.of(tx.all<Tag>("select tag from {listed} where tag = any({tags})")),
    item_count: row.required(tx.one<Size>("select count(*) from {listed}")),
  }
}

// The items of every move that the caller may see.
pub fn item_details(caller: FamilyOrOfficer) -> sql.Rows<ItemDetail> {
  item_details_in(moves(caller.user))
}

pub fn item_details_of(move: OpenMove) -> sql.Rows<ItemDetail> {
  item_details_in(Moves.rows().where("id = {move.id}")).where(move.covers())
}

fn item_details_in(some_moves: sql.Writable<Moves, sql.Everyone>) -> sql.Rows<ItemDetail> {
  """
    select item.*, move.claim_days,
      receipt.mover_id as last_mover_id, account.name as last_mover_name,
      receipt.shipment_id as last_shipment_id, receipt.signed_on as last_signed_on,
      due.signed_on as expected_on, came.signed_on as delivered_on
    from {ItemRows.rows()}
    join {some_moves} on move.id = item.move_id
    left join {Receipts.rows()} on receipt.id = item.last_receipt_id
    left join {Accounts.rows()} on account.id = receipt.mover_id
    left join {Deliveries.rows()} due on due.id = item.due_with_id
    left join {Deliveries.rows()} came on came.id = item.came_with_id
    """
}

// Returns what `listing.check_editor` needs to know of a caller who would edit this item.
pub fn editor(edit tx: Tx, caller: MoverOrOfficer, move: OpenMove, detail: ItemDetail) -> Editor {
  if caller.user.role == :officer { return :officer }
  delivery_id = tx.one<Int>("""
    select id from {deliveries_of(move)} where shipment_id = {detail.shipment_id} limit 1
    """)

  // The item may have been transferred since, so this looks at every shipment's receipts.
  receipt_id = tx.one<Int>("""
    select id from {Receipts.rows()}
    where move_id = {move.id} and voided_by is not null and {detail.tag} = any(tags) limit 1
    """)
  :mover(is_on_paper: delivery_id is not none or receipt_id is not none)
}

// ## Claims

pub type ClaimRows {}
ClaimRows is tables.Shared { name = "claim" }

pub fn claims_of(move: OpenMove) -> sql.Writable<ClaimRows, sql.Everyone> {
  ClaimRows.rows().restrict_to(move.covers())
}

pub fn standing_claims_of(move: OpenMove) -> sql.Writable<ClaimRows, sql.Everyone> {
  claims_of(move).where("withdrawn_by is null")
}

// The condition that an item has a standing claim, or that it has none. This goes by the item's id
// alone. Given its move too, Postgres may expect a few claims there, and read them all for each
// item.
pub fn is_claimed(wanted: Bool) -> sql.Where<ItemDetail> {
  """
    {wanted} = exists (
      select 1 from {ClaimRows.rows()}
      where claim.item_id = item_detail.id and claim.withdrawn_by is null)
    """
}

// The claims of every move that the caller may see. A claim's status isn't stored, so it follows
// each delivery of its item, and each voiding.
pub fn claim_details(caller: FamilyOrOfficer) -> sql.Rows<ClaimDetail> {
  """
    select claim.*, came.signed_on as recovered_on,
      case
        when withdrawn_by is not null then 'withdrawn'
        when paid_cents is not null then 'settled'
        when came_with_id is not null then 'recovered'
        else 'open'
      end as status
    from {ClaimRows.rows()}
    join {moves(caller.user)} on move.id = claim.move_id
    left join {ItemRows.rows()} on item.id = claim.item_id and withdrawn_by is null
    left join {Deliveries.rows()} came on came.id = item.came_with_id
    """
}

pub fn claimant(caller: FamilyOrOfficer) -> Claimant {
  if caller.user.role == :officer { :officer } else { :family }
}
