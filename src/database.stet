// The tables, and the rules that the database checks before each commit.
import server/db
import server/db_rules
import server/idempotency_sql

pub type Migrations {}

// At startup the server runs any of these that it hasn't run before. To change a table, add a step
// at the end, and never edit one that has run.
pub Migrations is db.Schema {
  steps = [
    // Another app has another id, so neither starts on the other's database.
    db.app_id("6f72f1a192fe2980"),
    idempotency_sql.create_table,
    db.step(
      "create_account",
      """
        create table account (
          id bigserial primary key,
          name text not null,
          role text not null,
          token_hash bytea unique)
        """,
    ),
    db.step(
      "create_move_and_shipment",
      """
        create table move (
          id bigserial primary key,
          family_id bigint not null references account,
          allowance_lb integer not null check (allowance_lb > 0),
          claim_days integer not null check (claim_days > 0));
        create index move_by_family on move (family_id, id);
        create table shipment (
          id bigserial primary key,
          move_id bigint not null references move,
          kind text not null,
          mover_id bigint not null references account,
          unique (move_id, id));
        create index shipment_by_mover on shipment (mover_id, id)
        """,
    ),
    db.step(
      "create_item",
      """
        create table item (
          id bigserial primary key,
          move_id bigint not null,
          tag text not null,
          shipment_id bigint not null,
          description text not null,
          weight_lb integer not null check (weight_lb > 0),
          is_work_equipment boolean not null,
          constraint listed_once unique (move_id, tag),
          foreign key (move_id, shipment_id) references shipment (move_id, id));
        create index item_by_shipment on item (shipment_id, id)
        """,
    ),
    db.step(
      "create_receipt",
      """
        create table receipt (
          id bigserial primary key,
          move_id bigint not null,
          shipment_id bigint not null,
          mover_id bigint not null references account,
          signed_by text not null,
          signed_on date not null,
          tags text[] not null,
          recorded_at timestamptz not null default now(),
          unique (move_id, id),
          foreign key (move_id, shipment_id) references shipment (move_id, id));
        alter table item
          add last_receipt_id bigint,
          add foreign key (move_id, last_receipt_id) references receipt (move_id, id)
        """,
    ),
    db.step(
      "create_delivery",
      """
        create table delivery (
          id bigserial primary key,
          move_id bigint not null,
          shipment_id bigint not null,
          signed_by text not null,
          signed_on date not null,
          tags text[] not null,
          recorded_at timestamptz not null default now(),
          unique (move_id, id),
          foreign key (move_id, shipment_id) references shipment (move_id, id));
        create index delivery_by_shipment on delivery (shipment_id, id);
        alter table item
          add due_with_id bigint,
          add came_with_id bigint,
          add foreign key (move_id, due_with_id) references delivery (move_id, id),
          add foreign key (move_id, came_with_id) references delivery (move_id, id)
        """,
    ),
    db.step(
      "index_missing_items",
      """
        create index item_missing on item (move_id)
        where due_with_id is not null and came_with_id is null
        """,
    ),
    db.step("void_deliveries", "alter table delivery add voided_by bigint references account"),
    db_rules.always(
      "due_with_first_delivery",
      "item",
      """
        due_with_id is not distinct from (
          select min(id) from delivery where shipment_id = item.shipment_id and voided_by is null)
        """,
    ),
    db_rules.on_delete(
      "signed_items_stay",
      "item",
      "old.last_receipt_id is null and old.came_with_id is null",
    ),
    db_rules.on_update(
      "claim_period_keeps_length",
      "move",
      """
        new.claim_days = old.claim_days
        or not exists (select 1 from delivery where move_id = new.id and voided_by is null)
        """,
      message: "The claim period can't change after a delivery.",
    ),
    db_rules.on_delete("missing_items_stay", "item", "old.due_with_id is null"),

    // These two are about a whole move, so that each paper's tags are read once. As rules about an
    // item, they would search 10,000 tags for each of 10,000 items.
    db_rules.always(
      "last_receipt_is_latest",
      "move",
      """
        array(
          select (tag, last_receipt_id) from item
          where move_id = move.id and last_receipt_id is not null order by 1)
        = array(
          select (line.tag, max(line.id))
          from (select id, unnest(tags) as tag from receipt where move_id = move.id) line
          group by line.tag order by 1)
        """,
    ),
    db_rules.always(
      "came_with_delivery_that_lists_it",
      "move",
      """
        array(
          select (tag, came_with_id) from item
          where move_id = move.id and came_with_id is not null order by 1)
        = array(
          select (unnest(tags), id) from delivery
          where move_id = move.id and voided_by is null order by 1)
        """,
    ),
    db_rules.on_delete("receipts_stay", "receipt", "false"),
    db_rules.on_delete("deliveries_stay", "delivery", "false"),
    db_rules.on_insert(
      "signed_by_assigned_mover",
      "receipt",
      "new.mover_id = (select mover_id from shipment where id = new.shipment_id)",
    ),
    db_rules.on_update("receipts_are_final", "receipt", "false"),
    db_rules.on_update(
      "deliveries_are_final",
      "delivery",
      """
        old.voided_by is null
        and (new.id, new.shipment_id, new.signed_by, new.signed_on, new.tags, new.recorded_at)
          = (old.id, old.shipment_id, old.signed_by, old.signed_on, old.tags, old.recorded_at)
        """,
    ),
    db_rules.on_update(
      "claim_period_stays",
      "item",
      """
        old.due_with_id is null
        or new.due_with_id is not distinct from old.due_with_id
        or exists (select 1 from delivery where id = old.due_with_id and voided_by is not null)
        """,
    ),
    db.step("void_receipts", "alter table receipt add voided_by bigint references account"),
    db_rules.always(
      "last_receipt_is_latest_unvoided",
      "move",
      """
        array(
          select (tag, last_receipt_id) from item
          where move_id = move.id and last_receipt_id is not null order by 1)
        = array(
          select (line.tag, max(line.id))
          from (
            select id, unnest(tags) as tag from receipt
            where move_id = move.id and voided_by is null) line
          group by line.tag order by 1)
        """,
    ),
    db_rules.drop("last_receipt_is_latest"),
    db_rules.on_update(
      "receipts_are_final_but_voidable",
      "receipt",
      """
        old.voided_by is null
        and (new.id, new.shipment_id, new.mover_id) = (old.id, old.shipment_id, old.mover_id)
        and (new.signed_by, new.signed_on, new.tags, new.recorded_at)
          = (old.signed_by, old.signed_on, old.tags, old.recorded_at)
        """,
    ),
    db_rules.drop("receipts_are_final"),

    // A tag may be listed and struck again, so `item_id` says which of those rows was deleted.
    db.step(
      "create_strike",
      """
        create table strike (
          id bigserial primary key,
          item_id bigint not null unique,
          move_id bigint not null,
          shipment_id bigint not null,
          tag text not null,
          description text not null,
          weight_lb integer not null,
          is_work_equipment boolean not null,
          struck_by bigint not null references account,
          struck_on date not null,
          foreign key (move_id, shipment_id) references shipment (move_id, id));
        create index strike_by_move on strike (move_id, id)
        """,
    ),
    db_rules.on_delete(
      "struck_items_leave_record",
      "item",
      """
        exists (
          select 1 from strike
          where item_id = old.id
            and (shipment_id, tag, description, weight_lb, is_work_equipment)
              = (old.shipment_id, old.tag, old.description, old.weight_lb, old.is_work_equipment))
        """,
    ),
    db_rules.on_update("strikes_are_final", "strike", "false"),
    db_rules.on_delete("strikes_stay", "strike", "false"),

    // Once its claim is withdrawn an item may be struck, so `item_id` isn't a foreign key.
    db.step(
      "create_claim",
      """
        create table claim (
          id bigserial primary key,
          item_id bigint not null,
          move_id bigint not null,
          shipment_id bigint not null,
          tag text not null,
          description text not null,
          mover_id bigint references account,
          mover_name text,
          claimed_cents integer not null check (claimed_cents > 0),
          filed_by bigint not null references account,
          filed_on date not null,
          is_late boolean not null,
          paid_cents integer,
          settled_by bigint references account,
          settled_on date,
          withdrawn_by bigint references account,
          constraint paid_within_claim check (paid_cents between 0 and claimed_cents),
          constraint settlement_is_whole check (num_nulls(paid_cents, settled_by, settled_on) in (0, 3)),
          foreign key (move_id, shipment_id) references shipment (move_id, id));
        create unique index one_standing_claim on claim (item_id) where withdrawn_by is null;
        create index claim_by_tag on claim (move_id, tag)
        """,
    ),
    db.step(
      "index_claim_lists",
      """
        create index claim_by_move on claim (move_id, id);
        create index claim_by_mover on claim (mover_id, id)
        """,
    ),

    // A claim starts out true of its item. As one of db_rules, this would put triggers on `item`
    // too, which makes every large receipt or delivery a fifth slower.
    db.step(
      "claim_matches_missing_item",
      """
        create function check_new_claim() returns trigger language plpgsql as $$
        begin
          if (select (item.shipment_id, item.tag) = (new.shipment_id, new.tag)
                and item.due_with_id is not null and item.came_with_id is null
                and receipt.mover_id is not distinct from new.mover_id
              from item left join receipt on receipt.id = item.last_receipt_id
              where item.id = new.item_id for share of item) is not true
          then raise check_violation using constraint = tg_name, message = 'broke ' || tg_name;
          end if;
          return null;
        end $$;
        create trigger claim_matches_missing_item after insert on claim
        for each row execute function check_new_claim()
        """,
    ),

    // After that, only a paper could make it false. These rules tie each table to the move, or else
    // the writes of all moves would take turns.
    db_rules.on_update(
      "claimed_loss_stays",
      "delivery",
      """
        exists (
          select 1 from delivery
          where move_id = new.move_id and shipment_id = new.shipment_id
            and id <= new.id and voided_by is null)
        or not exists (
          select 1 from claim
          where move_id = new.move_id and shipment_id = new.shipment_id and withdrawn_by is null)
        """,
    ),
    db_rules.on_insert("claimed_item_gains_no_receipt", "receipt", lists_no_claimed_item),
    db_rules.on_update("claimed_item_loses_no_receipt", "receipt", lists_no_claimed_item),
    db_rules.on_update(
      "claims_are_final",
      "claim",
      """
        old.withdrawn_by is null
        and (new.id, new.item_id, new.shipment_id, new.tag, new.description)
          = (old.id, old.item_id, old.shipment_id, old.tag, old.description)
        and (new.mover_id, new.mover_name) is not distinct from (old.mover_id, old.mover_name)
        and (new.claimed_cents, new.filed_by, new.filed_on, new.is_late)
          = (old.claimed_cents, old.filed_by, old.filed_on, old.is_late)
        and (old.paid_cents is null
          or (new.paid_cents, new.settled_by, new.settled_on)
            = (old.paid_cents, old.settled_by, old.settled_on))
        """,
    ),
    db_rules.on_delete("claims_stay", "claim", "false"),

    // A settled claim never reopens, so its item may take a receipt that's entered late.
    db_rules.on_insert(
      "unsettled_item_gains_no_receipt",
      "receipt",
      """
        not exists (
          select tag from claim
          where move_id = new.move_id and withdrawn_by is null and paid_cents is null
          intersect select unnest(new.tags))
        """,
    ),
    db_rules.drop("claimed_item_gains_no_receipt"),
    db.step(
      "mark_officer_corrections",
      "alter table item add is_officer_corrected boolean not null default false",
    ),

    // A check constraint would also stop the voiding of a paper that was entered before this.
    db_rules.on_insert("receipt_is_not_ancient", "receipt", "new.signed_on >= '1980-01-01'"),
    db_rules.on_insert("delivery_is_not_ancient", "delivery", "new.signed_on >= '1980-01-01'"),
  ]
}

const lists_no_claimed_item: Literal = """
  not exists (
    select tag from claim where move_id = new.move_id and withdrawn_by is null
    intersect select unnest(new.tags))
  """
