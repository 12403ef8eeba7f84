#!/usr/bin/env python3
"""Times the missing list of one very large loss, in a database whose other moves are small."""
import time

from client import MAX_ITEMS, add_party, amounts, book, call, inventory, open_move, run_sql, serving, signature, PORT

MAX_SECONDS = 2
TAGS = [f"A-{n}" for n in range(MAX_ITEMS)]
TABLES = ["move", "shipment", "delivery", "item", "claim"]


def add_small_moves(count, items_each):
    """Each has one item missing and claimed. The rows keep the rules, which would take minutes to check."""
    (family_id, _), (mover_id, _) = add_party("family"), add_party("mover")
    run_sql(f"""
        {"".join(f"alter table {table} disable trigger user;" for table in TABLES)}
        with moves as (
          insert into move (family_id, allowance_lb, claim_days)
          select {family_id}, 8000, 180 from generate_series(1, {count}) returning id),
        shipments as (
          insert into shipment (move_id, kind, mover_id) select id, 'main', {mover_id} from moves returning *),
        deliveries as (
          insert into delivery (move_id, shipment_id, signed_by, signed_on, tags)
          select move_id, id, 'Sam', '2026-12-01', array(select 'B-' || generate_series(2, {items_each}))
          from shipments returning *),
        items as (
          insert into item (move_id, shipment_id, tag, description, weight_lb, is_work_equipment,
            due_with_id, came_with_id)
          select move_id, shipment_id, 'B-' || n, 'Carton', 40, false, id, case when n > 1 then id end
          from deliveries, generate_series(1, {items_each}) n returning *)
        insert into claim (item_id, move_id, shipment_id, tag, description, claimed_cents, filed_by, filed_on, is_late)
        select id, move_id, shipment_id, tag, description, 100, {family_id}, '2026-12-02', false
        from items where came_with_id is null;
        {"".join(f"alter table {table} enable trigger user;" for table in TABLES)}
        analyze
        """)


def first_page(token, path):
    started = time.monotonic()
    page = call(token, "GET", path)
    assert (seconds := time.monotonic() - started) < MAX_SECONDS, (path, seconds)
    return [entry["tag"] for entry in page["items"]], page.get("next") is not None


def check_lists(callers, move_id, is_claimed):
    for token in callers:
        for claimed in [False, True]:
            page = first_page(token, f"/missing-items?move_id={move_id}&claimed={str(claimed).lower()}")
            assert page == ((TAGS[:200], True) if claimed == is_claimed else ([], False)), page


def large_loss(officer):
    move, family = open_move(officer)
    move_id = move.removeprefix("/moves/")
    load, atlas = book(officer, move, "main")
    call(atlas, "POST", f"{load}/items", inventory(TAGS))
    call(family, "POST", f"{load}/deliveries", signature([], "2026-12-01"))

    # An officer files, so that this still runs after the deadline.
    call(officer, "POST", f"{move}/claims", amounts(TAGS, claimed_cents=100))
    call(family, "POST", f"{move}/withdrawals", {"tags": TAGS})
    check_lists([family, officer], move_id, is_claimed=False)
    call(officer, "POST", f"{move}/claims", amounts(TAGS, claimed_cents=100))
    check_lists([family, officer], move_id, is_claimed=True)


def main():
    with serving([PORT]):
        _, officer = add_party("officer")
        add_small_moves(400, items_each=40)
        large_loss(officer)


main()
