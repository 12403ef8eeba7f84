#!/usr/bin/env python3
"""Runs the largest move through two real servers, and then races many ordinary ones."""
import json
import time
from collections import Counter
from concurrent.futures import ThreadPoolExecutor

from client import (
    MAX_ITEMS, PORT, add_party, amounts, book, call, inventory, open_move, run_sql, send, serving, signature,
)

PORTS = [PORT, PORT + 1]
MAX_CENTS = 100_000_000
MAX_PAGE_BYTES = 4 << 20
TAGS = [f"{'L' * 20}-{999_999_999 - n}" for n in range(MAX_ITEMS)]  # As many as a move holds, and as long.
LINES_PER_BODY = 4500  # About as many of the longest as fit.


def all_pages(token, path, query=""):
    page = {"next": ""}
    while page.get("next") is not None:
        page = call(token, "GET", f"{path}?after={page['next']}&{query}")
        assert (size := len(json.dumps(page))) <= MAX_PAGE_BYTES, (path, size)
        yield from page["items"]


def list_longest(mover, shipment, tags, weight_lb=40):
    """Lists these tags, each with the longest description."""
    for start in range(0, len(tags), LINES_PER_BODY):
        call(mover, "POST", f"{shipment}/items", inventory(tags[start:start + LINES_PER_BODY], "📦" * 200, weight_lb))


def correct_at_once(mover, shipment, tags):
    def correct(tag):
        return send(mover, "PATCH", f"{shipment}/items/{tag}", {"description": "🧳" * 200})[0]

    with ThreadPoolExecutor(len(tags)) as pool:
        statuses = Counter(pool.map(correct, tags))
    assert statuses == {204: len(tags)}, statuses


def copy_papers(copies):
    """Adds the papers of that many more hand-overs and voidings, which would take minutes to send."""
    run_sql(f"""
        insert into receipt (move_id, shipment_id, mover_id, signed_by, signed_on, tags)
        select move_id, shipment_id, mover_id, signed_by, signed_on, tags
        from receipt, generate_series(1, {copies}) where id = (select max(id) from receipt);
        update item set last_receipt_id = (select max(id) from receipt);
        insert into delivery (move_id, shipment_id, signed_by, signed_on, tags, voided_by)
        select move_id, shipment_id, signed_by, signed_on, tags, voided_by
        from delivery, generate_series(1, {copies}) where voided_by is not null
        """)


def largest_move(officer):
    move, family = open_move(officer)
    stored, vault = book(officer, move, "storage")
    list_longest(vault, stored, TAGS, weight_lb=1_000_000)
    assert send(vault, "POST", f"{stored}/items", inventory(["X-1"]))[1]["code"] == "too_many_items"
    load, atlas = book(officer, move, "main")
    assert send(atlas, "POST", f"{load}/items", inventory(["X-1"]))[1]["code"] == "too_many_items"
    call(vault, "DELETE", f"{stored}/items/{TAGS[-1]}")  # A struck line uses none of the quota.
    list_longest(vault, stored, TAGS[-1:], weight_lb=1_000_000)
    assert [strike["tag"] for strike in all_pages(family, f"{move}/strikes")] == TAGS[-1:]
    correct_at_once(vault, stored, TAGS[:256])
    call(vault, "POST", f"{stored}/receipts", signature(TAGS, "2020-01-01"))
    assert send(officer, "POST", f"{load}/transfers", {"tags": TAGS})[1]["code"] == "stored_goods"

    release, local = book(officer, move, "from_storage")
    call(officer, "POST", f"{release}/transfers", {"tags": TAGS[:1]})
    status, refusal = send(family, "POST", f"{release}/deliveries", signature(TAGS, "2023-01-01"))
    assert (status, refusal["code"], refusal["field"]) == (409, "in_storage", TAGS[1]), refusal
    call(officer, "POST", f"{release}/transfers", {"tags": TAGS})
    call(local, "POST", f"{release}/receipts", signature(TAGS, "2023-01-01"))
    delivery = call(family, "POST", f"{release}/deliveries", signature(TAGS, "2023-01-01"))
    call(officer, "POST", f"{move}/deliveries/{delivery['id']}/void")
    loss = call(family, "POST", f"{release}/deliveries", signature([], "2023-01-01"))
    call(officer, "PATCH", f"{release}/items/{TAGS[0]}", {"is_work_equipment": True})

    assert call(family, "GET", move)["weight"]["excess_lb"] == (MAX_ITEMS - 1) * 1_000_000 - 8000
    for path in ["/missing-items", f"{move}/items", f"{release}/items"]:
        listed = [(item["tag"], item["claim_due_on"]) for item in all_pages(officer, path)]
        assert listed == [(tag, "2023-06-30") for tag in TAGS], path
    for path in [f"{move}/receipts", f"{move}/deliveries"]:
        assert len(list(all_pages(officer, path))) == 2, path

    copy_papers(20)
    for path in [f"{move}/receipts", f"{move}/deliveries"]:
        assert sum(1 for _ in all_pages(officer, path)) == 22, path

    call(officer, "POST", f"{move}/deliveries/{loss['id']}/void")
    last_id = max(receipt["id"] for receipt in all_pages(officer, f"{move}/receipts"))
    call(officer, "POST", f"{move}/receipts/{last_id}/void")
    assert call(family, "GET", move)["items"]["in_care"] == MAX_ITEMS


def largest_claim(officer):
    move, family = open_move(officer)
    load, atlas = book(officer, move, "main")
    list_longest(atlas, load, TAGS)
    call(atlas, "POST", f"{load}/receipts", signature(TAGS, "2023-01-01"))
    loss = call(family, "POST", f"{load}/deliveries", signature([], time.strftime("%Y-%m-%d", time.gmtime())))
    void = f"{move}/deliveries/{loss['id']}/void"

    too_long, repeated = "must have 1 to 10000 items", "can't repeat a tag"
    for extra_tag, withdrawal_fault in [("X-1", too_long), (TAGS[0], repeated)]:
        too_many = TAGS + [extra_tag]
        for route, token, body, error in [
            ("claims", family, amounts(too_many, claimed_cents=1), f"items: {too_long}"),
            ("settlements", officer, amounts(too_many, paid_cents=1), f"items: {too_long}"),
            ("withdrawals", family, {"tags": too_many}, f"tags: {withdrawal_fault}"),
        ]:
            status, refusal = send(token, "POST", f"{move}/{route}", body)
            assert (status, refusal["error"]) == (400, error), (route, refusal)

    assert call(family, "POST", f"{move}/claims", amounts(TAGS, claimed_cents=MAX_CENTS)) == {"filed": MAX_ITEMS}
    assert call(family, "GET", move)["claims"] == {"open_cents": 10**12, "paid_cents": 0}
    assert [item["tag"] for item in all_pages(family, "/missing-items", "claimed=true")] == TAGS
    assert list(all_pages(family, "/missing-items", "claimed=false")) == []
    assert list(all_pages(family, "/claims", "status=recovered")) == []

    call(officer, "POST", f"{move}/settlements", amounts(TAGS, paid_cents=MAX_CENTS))
    assert call(family, "GET", move)["claims"] == {"open_cents": 0, "paid_cents": 10**12}
    assert [claim["tag"] for claim in all_pages(family, "/claims", "status=settled")] == TAGS
    assert send(officer, "POST", void)[1]["code"] == "already_claimed"

    call(officer, "POST", f"{move}/withdrawals", {"tags": TAGS})
    assert call(family, "GET", move)["claims"] == {"open_cents": 0, "paid_cents": 0}
    call(officer, "POST", void)


def largest_late_receipt(officer):
    move, family = open_move(officer)
    load, atlas = book(officer, move, "main")
    list_longest(atlas, load, TAGS)
    call(family, "POST", f"{load}/deliveries", signature([], "2026-12-01"))

    def check_all_name(mover_id):
        missing = all_pages(family, "/missing-items")
        listed = [(item["tag"], item["last_mover_id"], item["claim_due_on"]) for item in missing]
        assert listed == [(tag, mover_id, "2027-05-30") for tag in TAGS]

    check_all_name(None)
    check_all_name(call(atlas, "POST", f"{load}/receipts", signature(TAGS, "2026-11-01"))["mover_id"])

    # The next mover's paper waits for the last of the claims to be settled.
    local_id, local = add_party("mover")
    call(officer, "PUT", f"{load}/mover", {"mover_id": local_id})
    call(officer, "POST", f"{move}/claims", amounts(TAGS, claimed_cents=1))
    for settled in [TAGS[:-1], TAGS[-1:]]:
        status, refusal = send(local, "POST", f"{load}/receipts", signature(TAGS, "2026-11-02"))
        assert (status, refusal["code"], refusal["field"]) == (409, "already_claimed", settled[0]), refusal
        call(officer, "POST", f"{move}/settlements", amounts(settled, paid_cents=1))
    call(local, "POST", f"{load}/receipts", signature(TAGS, "2026-11-02"))
    check_all_name(local_id)


def race(token, path, body, success, refusal):
    """Sends one request to both servers at once. One has to succeed, and the other to refuse it."""
    with ThreadPoolExecutor(2) as pool:
        replies = list(pool.map(lambda port: send(token, "POST", path, body, port), PORTS))
    outcomes = sorted((status, (reply or {}).get("code", "")) for status, reply in replies)
    assert outcomes == [(success, ""), (409, refusal)], (path, outcomes)


def ordinary_move(officer):
    move, family = open_move(officer)
    load, mover = book(officer, move, "main")
    tags = [f"RED-{n}" for n in range(300)]
    call(mover, "POST", f"{load}/items", inventory(tags))
    call(mover, "POST", f"{load}/receipts", signature(tags, "2023-01-01"))

    race(family, f"{load}/deliveries", signature(tags[2:], "2023-02-01"), 201, "already_delivered")
    assert call(officer, "GET", move)["items"]["missing"] == 2
    race(officer, f"{move}/claims", amounts(tags[:2], claimed_cents=500), 201, "already_claimed")
    race(officer, f"{move}/settlements", amounts(tags[:1], paid_cents=300), 204, "no_open_claim")
    assert call(officer, "GET", move)["claims"] == {"open_cents": 500, "paid_cents": 300}


def receipt_races_claim(officer):
    move, family = open_move(officer)
    load, mover = book(officer, move, "main")
    call(mover, "POST", f"{load}/items", inventory(["RED-1"]))
    call(family, "POST", f"{load}/deliveries", signature([], "2023-02-01"))
    with ThreadPoolExecutor(2) as pool:
        signing = pool.submit(send, mover, "POST", f"{load}/receipts", signature(["RED-1"], "2023-01-01"), PORTS[1])
        call(officer, "POST", f"{move}/claims", amounts(["RED-1"], claimed_cents=500))
    status, reply = signing.result()
    assert (status, reply.get("code")) in [(201, None), (409, "already_claimed")], reply
    [item], [claim] = all_pages(family, "/missing-items"), all_pages(family, "/claims")
    assert claim["mover_id"] == item["last_mover_id"] == reply.get("mover_id"), (claim, item, reply)


def main():
    with serving(PORTS):
        _, officer = add_party("officer")
        largest_move(officer)
        largest_claim(officer)
        largest_late_receipt(officer)
        with ThreadPoolExecutor(8) as pool:
            list(pool.map(ordinary_move, [officer] * 32))
            list(pool.map(receipt_races_claim, [officer] * 32))


main()
