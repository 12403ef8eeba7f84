#!/usr/bin/env python3
"""Times the lists of one very large loss, in databases whose other moves are small. Postgres then
expects a few rows for each move, so a plan that reads all of its rows for each of them looks cheap."""
import time
from itertools import product

from client import MAX_ITEMS, PORT, add_party, amounts, book, call, inventory, open_move, run_sql, serving, signature

TAGS = [f"A-{n}" for n in range(MAX_ITEMS)]
TABLES = ["move", "shipment", "delivery", "item", "claim"]


def analyze():
    run_sql(f"analyze account, receipt, {', '.join(TABLES)}")


def add_small_moves(count, items_each):
    """Each has one item missing and claimed. The rows keep the database's rules, which are off for speed."""
    (family_id, _), (mover_id, _) = add_party("family"), add_party("mover")
    run_sql(f"""
        {"".join(f"alter table {table} disable trigger user;" for table in TABLES)}
        with moves as (
          insert into move (family_id, allowance_lb, claim_days)
          select {family_id}, 8000, 180 from generate_series(1, {count}) returning id),
        shipments as (
          insert into shipment (move_id, kind, mover_id) select id, 'main', {mover_id} from moves returning *),
        deliveries as (
          insert into delivery (move_id, shipment_id, signed_by, signed_on, tags)
          select move_id, id, 'Sam', '2026-12-01', array(select 'B-' || generate_series(2, {items_each}))
          from shipments returning *),
        items as (
          insert into item (move_id, shipment_id, tag, description, weight_lb, is_work_equipment,
            due_with_id, came_with_id)
          select move_id, shipment_id, 'B-' || n, 'Carton', 40, false, id, case when n > 1 then id end
          from deliveries, generate_series(1, {items_each}) n returning *)
        insert into claim (item_id, move_id, shipment_id, tag, description, claimed_cents, filed_by, filed_on, is_late)
        select id, move_id, shipment_id, tag, description, 100, {family_id}, '2026-12-02', false
        from items where came_with_id is null;
        {"".join(f"alter table {table} enable trigger user;" for table in TABLES)}
        """)
    analyze()


def get(token, path):
    started = time.monotonic()
    reply = call(token, "GET", path)
    max_seconds = 2 if path.startswith("/missing-items") else 5  # Only that list has a promised time.
    assert (seconds := time.monotonic() - started) < max_seconds, (path, seconds)
    return reply


def check_pages(token, path, tags):
    """Checks the first two pages of a list that should have these tags."""
    after = ""
    for start in [0, 200]:
        page = get(token, f"{path}&after={after}")
        assert [entry["tag"] for entry in page["items"]] == tags[start:start + 200], path
        assert (page.get("next") is not None) == bool(tags), path
        after = page.get("next") or ""


def check_lists(family, officer, move, load, is_claimed):
    of_move = f"move_id={move.removeprefix('/moves/')}"
    claimed, unclaimed = (TAGS, []) if is_claimed else ([], TAGS)
    by_claim = [("false", unclaimed), ("true", claimed), ("", TAGS)]
    for token in [family, officer]:
        for (answer, tags), due_from in product(by_claim, ["", "2027-05-30"]):
            check_pages(token, f"/missing-items?{of_move}&claimed={answer}&due_from={due_from}", tags)
        for status, tags in [("", TAGS), ("open", claimed), ("withdrawn", TAGS), ("settled", []), ("recovered", [])]:
            check_pages(token, f"/claims?{of_move}&status={status}", tags)
        for path in [move, load]:
            check_pages(token, f"{path}/items?", TAGS)
        assert get(token, move)["claims"]["open_cents"] == 100 * len(claimed)

    # A family needn't name its move.
    for answer, tags in by_claim:
        check_pages(family, f"/missing-items?claimed={answer}", tags)


def large_loss(officer):
    move, family = open_move(officer)
    load, atlas = book(officer, move, "main")
    call(atlas, "POST", f"{load}/items", inventory(TAGS))
    call(family, "POST", f"{load}/deliveries", signature([], "2026-12-01"))

    # An officer files, so that this still runs after the deadline.
    call(officer, "POST", f"{move}/claims", amounts(TAGS, claimed_cents=100))
    call(family, "POST", f"{move}/withdrawals", {"tags": TAGS})
    check_lists(family, officer, move, load, is_claimed=False)
    call(officer, "POST", f"{move}/claims", amounts(TAGS, claimed_cents=100))
    check_lists(family, officer, move, load, is_claimed=True)
    analyze()
    check_lists(family, officer, move, load, is_claimed=True)


def main():
    with serving([PORT]):
        _, officer = add_party("officer")
        for count, items_each in [(400, 40), (120_000, 2)]:
            add_small_moves(count, items_each)
            large_loss(officer)


main()
