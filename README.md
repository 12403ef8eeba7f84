# Household Move Inventory

This is an HTTP service that checks off a military family's belongings across several shipments and years of storage. It pools their weight against the family's allowance, and tells a relocation officer what's missing, which mover last signed for it and when the claim is due. It then follows each claim from filing to settlement. It keeps its data in Postgres.

This page explains how a move works, runs one from start to finish, and then gives the routes, the limits and what's proved. NOTES.md has the finer rules.

## How a move works
Three parties take part: a **family**, its **movers** and a relocation **officer**. An admin makes their accounts and hands out their tokens. The officer opens a move with a weight allowance, and books each **shipment** with a mover. There are four kinds of shipment:

| Kind | What it carries |
|-|-|
| `urgent` | It takes the few things that the family needs first. |
| `main` | It takes the bulk of the household. |
| `storage` | It takes goods into a warehouse, perhaps for years. It's never delivered. |
| `from_storage` | It brings stored goods to the family. They keep their tags, so it takes no new inventory. |

1. **A mover lists its inventory.** Each item has a line, with a description, a weight and a tag such as `RED-42`. The item is now `awaiting_pickup`, and counts against the allowance unless it's work equipment. A wrong line can be corrected. A **strike** takes a line off the inventory before pickup, and leaves a record of it.
2. **The mover signs a receipt** for the tags that it takes. Those items are now `in_care`, and that mover answers for them until another mover or the family signs.
3. **The officer may transfer items** to another shipment, to take them out of storage or to split a load. The officer can also pass a whole shipment on to another mover.
4. **The family signs a delivery,** which lists the tags that came. Those items are `delivered`, and the rest of that shipment is `missing`. A delivery with no tags reports that the whole shipment was lost.
5. **The family files a claim** for each missing item. The claim period starts with the delivery that should have included the item, and lasts 180 days unless the officer sets another length. The officer settles the claim. A claim **stands** until it's withdrawn.

Receipts and deliveries are the move's **papers**. Each has the date on which it was signed, and may be entered later. A paper is never edited. If one was a mistake, an officer **voids** it, which undoes it but keeps it on record.

## Running it
The service needs Postgres 14 or later, and creates its tables as it starts.

    stet build
    export ADMIN_TOKEN=choose-a-long-random-secret
    kit/bin/with-database tmp/main

That serves http://127.0.0.1:8080 on a development database. Set DATABASE_URL to use your own, HOST and PORT to listen elsewhere, and HOSTS to the names that it answers to.

## A first move
With the server running on a new database, paste this into another shell. It needs jq, and curl 7.82 or later.

```sh
ADMIN_TOKEN=choose-a-long-random-secret
api() { curl -s -H "Authorization: Bearer $1" -X "$2" "127.0.0.1:8080$3" ${4:+--json "$4"}; echo; }
account() {
  id=$(api $ADMIN_TOKEN POST /accounts "{\"name\": \"$1\", \"role\": \"$2\"}" | jq .id)
  api $ADMIN_TOKEN POST /accounts/$id/token | jq -r .token
}

# These accounts get the ids 1 to 4.
officer=$(account Reyes officer) family=$(account Ito family)
vault=$(account Vault mover) atlas=$(account Atlas mover)

# Three things go into storage.
api $officer POST /moves '{"family_id": 2, "allowance_lb": 500}'
api $officer POST /moves/1/shipments '{"kind": "storage", "mover_id": 3}'
api $vault POST /shipments/1/items '{"items": [
  {"tag": "RED-1", "description": "Piano", "weight_lb": 480},
  {"tag": "RED-2", "description": "Canoe", "weight_lb": 70},
  {"tag": "RED-3", "description": "Flight manuals", "weight_lb": 90, "is_work_equipment": true}]}'
api $vault POST /shipments/1/receipts '{"signed_by": "Lee", "signed_on": "2023-06-01", "tags": ["RED-1", "RED-2", "RED-3"]}'

# Years later two are sent for, and one arrives.
api $officer POST /moves/1/shipments '{"kind": "from_storage", "mover_id": 4}'
api $officer POST /shipments/2/transfers '{"tags": ["RED-1", "RED-2"]}'
api $atlas POST /shipments/2/receipts '{"signed_by": "Kim", "signed_on": "2026-11-28", "tags": ["RED-1"]}'
api $family POST /shipments/2/deliveries '{"signed_by": "A. Ito", "signed_on": "2026-12-01", "tags": ["red-001"]}'

api $officer GET /moves/1        # 550 lb count, so 50 lb are excess.
api $officer GET /missing-items  # The canoe, last signed for by Vault. Claim by 2027-05-30.

# The canoe is claimed for $900, and settled at $750.
api $officer POST /moves/1/claims '{"items": [{"tag": "RED-2", "claimed_cents": 90000}]}'
api $officer POST /moves/1/settlements '{"items": [{"tag": "RED-2", "paid_cents": 75000}]}'
api $family GET /claims
```

## Routes
| Route | Who may call it | What it does |
|-|-|-|
| `POST /accounts` | admin | Adds an account with a `name`, and a `role` of `family`, `mover` or `officer` |
| `POST /accounts/:id/token` | admin | Issues a token, and ends the last one |
| `GET /accounts` | admin, officer | Lists the accounts |
| `POST /moves` | officer | Opens a move with a `family_id`, an `allowance_lb` and optionally `claim_days` |
| `PATCH /moves/:id` | officer | Changes its `allowance_lb` or `claim_days` |
| `GET /moves` | family, officer | Lists the moves |
| `GET /moves/:id` | family, officer | Gives the pooled weight, how many items have each status, and under `claims`, the `open_cents` and `paid_cents` |
| `GET /moves/:id/items` | family, officer | Lists every item, with its status, last mover and dates |
| `GET /missing-items` | family, officer | Lists what's missing, earliest deadline first. Narrow it by `?move_id=`, `?due_from=` or `?claimed=`, which is `true` or `false` |
| `POST /moves/:id/shipments` | officer | Books a shipment with a `kind` and a `mover_id` |
| `PUT /shipments/:id/mover` | officer | Passes a shipment on to another `mover_id` |
| `POST /shipments/:id/transfers` | officer | Puts the items with these `tags` on this shipment |
| `GET /shipments` | family, mover, officer | Lists the shipments. Narrow it by `?move_id=` |
| `GET /shipments/:id/items` | family, mover, officer | Lists one shipment's inventory |
| `POST /shipments/:id/items` | mover | Adds `items`, each with a `tag`, a `description`, a `weight_lb` and optionally `is_work_equipment` |
| `PATCH /shipments/:id/items/:tag` | mover, officer | Corrects an item's `description`, `weight_lb` or `is_work_equipment` |
| `DELETE /shipments/:id/items/:tag` | mover, officer | Strikes an item that awaits pickup |
| `GET /moves/:id/strikes` | family, officer | Lists each struck line as it stood, oldest first, with `struck_by` and `struck_on` |
| `POST /shipments/:id/receipts` | mover | Enters a receipt, with `signed_by`, `signed_on` and the `tags` that the mover took |
| `GET /moves/:id/receipts` | family, officer | Lists the receipts, or with `?tag=`, one item's chain of custody. A voided paper has a `voided_by` |
| `POST /moves/:move_id/receipts/:id/void` | officer | Voids a receipt. First void its items' later receipts and deliveries |
| `POST /shipments/:id/deliveries` | family | Enters a delivery, with `signed_by`, `signed_on` and the `tags` that came |
| `GET /moves/:id/deliveries` | family, officer | Lists the deliveries |
| `POST /moves/:move_id/deliveries/:id/void` | officer | Voids a shipment's latest delivery. First withdraw the claims whose period it started, even settled or recovered ones |
| `POST /moves/:id/claims` | family, officer | Claims missing `items`, each with a `tag` and `claimed_cents`. From 12:00 UTC on the day after the deadline, a claim is late, and only an officer may file it |
| `POST /moves/:id/settlements` | officer | Settles the open claims of `items`, each with a `tag` and `paid_cents`. Paying 0 denies a claim |
| `POST /moves/:id/withdrawals` | family, officer | Withdraws the standing claims on `tags`, so that they can be claimed again. A family may withdraw only open ones |
| `GET /claims` | family, officer | Lists the claims in the order filed. Narrow it by `?move_id=`, `?mover_id=` or a `?status=` of `open`, `settled`, `recovered` or `withdrawn` |

A list has up to 200 `items`, or `?limit=`, and a `next` to send as `?after=` if there are more. A page of receipts or deliveries may have fewer, to stay within 100,000 tags. A refusal has an `error`, often a `code`, and a `field` that names the field or the tag at fault. Send an `Idempotency-Key` header to make a write safe to retry.

## Limits, and what to do about them
The service knows only what people enter, so some mistakes look to it like the truth, and some papers have to be entered in a certain order. Here are those cases, with their remedies.

**A transfer has no date.** Suppose that a shipment has arrived, but its delivery isn't entered yet. If an item is transferred to it, that older delivery declares the item missing, and its claim period may be over already. To mend that, an officer voids the delivery and transfers the item away, and the family enters the delivery again.

**A mistyped tag may be another good one.** A delivery may list tags from the move's other shipments, so a slip onto one of those looks like a carton on the wrong truck. To mend that, an officer voids the delivery, and the family enters it again. Only a slip onto a `storage` shipment's tag is caught, with 409 `in_storage`. If that item really came, an officer transfers it to a `from_storage` shipment that hasn't been delivered, and the family then signs for it.

**A wrong year may be a possible one.** A paper that's dated before 1980-01-01 is refused with 400 `ancient_date`. A later wrong year looks like an old paper, so such a delivery's claim period may be over already. To mend that, an officer voids the paper, and it's entered again.

**A claim holds up a late receipt.** A claim names the mover who had last signed when it was filed. So while an item's claim is `open` or `recovered`, a receipt that lists it gets 409 `already_claimed`. To mend that, withdraw the claim, have the mover enter the receipt, and file again. After the deadline only an officer can file, and the new claim is marked late. A settled claim doesn't hold a receipt up, and goes on naming the earlier mover.

**Goods are stored only once the warehouse signs.** A transfer to a `storage` shipment doesn't store anything, and the goods can still be transferred to an `urgent` or `main` one. So have its mover sign for them there, even if it picked them up itself.

**A second warehouse can tag goods again.** A `storage` shipment that takes over stored goods may also list new ones. If its mover lists the stored goods again under new tags, they count twice, as does any carton that gets a second tag. To mend that, an officer voids any receipt for the second tag, and strikes it.

**A mover can learn a little about the rest of a move.** It sees the shipments that it's assigned, and everything about the items on them. That includes the last mover who signed for one, and the day that it came, even with another shipment. It sees no claims and no other shipments, but its refusals can tell it these things:
- `already_claimed` says that one of its items has an unsettled claim.
- `officer_only` can say that an officer has corrected one of its items, or that a voided receipt lists that tag. It doesn't say whose receipt that was.
- `tag_taken` says that a tag is in use. It doesn't say which shipment has it, what it is or what became of it.
- `too_many_items` says that a list would take the whole move past its quota of 10,000 items. So a mover can work out how many the other shipments hold, without saving any.

Ids, and the `next` of a page, come from counters that the whole service shares. Their gaps show any caller roughly how much else has been entered, but not what or by whom.

## What's proved, and what's only tested
The rules on items and claims are in src/core/. `stet prove` proves what's under "Proved" for every possible inventory, and `stet test --scripts` runs the tests.

### Proved
These hold of every change to items that's saved, whichever route asks for it. The compiler checks that one function writes all items, apart from what src/access.stet, which declares the tables, might do itself.
- **Nothing slips on or off an inventory.** Only listing adds an item, and it starts out awaiting pickup. Only its own strike removes it, and only while it awaits pickup.
- **A line changes only by its correction.** Once an officer has corrected it, only an officer changes or strikes it.
- **Moving goods never weighs them again.** Only listing, correcting or striking an item changes the counted weight.
- **An item changes shipments only by its transfer,** and never once it's missing or delivered. An item that's found to be stored is never transferred to an `urgent` or `main` shipment.
- **An item's last signer changes only by a receipt that lists it, or by voiding its last one.** A new receipt is dated no earlier than the one before. An item never comes to name a mover who signed after the day that it came, or should have come.
- **A late receipt changes only the signer** of a missing or delivered item, and not even that while the item's claim is `open` or `recovered`. Nothing else changes such an item's signer.
- **An item is delivered only by a delivery that lists it,** and not again unless that one is voided. None becomes delivered while it's on a `storage` shipment.
- **An item's claim period starts with its own shipment's first delivery,** and only voiding that delivery undoes it. So a missing item stays missing until then, or until the family signs for it.

These hold of each rule by itself. A route may still refuse what its rule accepts, for the reasons under "Only tested".
- **The rules refuse no valid change.** A list of items, a correction, a strike, a receipt, its voiding, a transfer or a delivery is accepted exactly when the items allow it. In particular, a mover can't edit a line after its pickup. And a shipment with no delivery yet, and an item still to come, can be reported lost even if its mover signed for nothing, on any date from its items' last receipt on.
- **Nothing goes missing unnoticed.** An item has one status. After a delivery, each of that shipment's items that hadn't come yet is delivered if the family listed it, and otherwise missing. Every missing item has a deadline, one whole claim period after the delivery that should have included it.
- **The weight adds up.** The counted weight has each tag once and no work equipment, and the excess is the part of it over the allowance.
- **A filing** is accepted exactly when each item is missing and has no standing claim, and, for a family, the claim isn't late. It's late exactly from 12:00 UTC on the day after the deadline.
- **A settlement** is accepted exactly when each item is still missing, and has an unsettled standing claim for at least that much.
- **A withdrawal** is accepted exactly when each item has a standing claim, which for a family has to be open. So a family can't set a settlement aside.

### Checked by the database
Postgres checks these before each commit, whoever writes.
- **Items agree with the papers.** A tag is listed once in a move. An item's last receipt is the latest unvoided one that lists it. It's delivered exactly when an unvoided delivery lists it, and only one does. Its claim period starts at its shipment's first delivery, keeps its length, and is undone only by voiding that delivery.
- **Papers are final.** None is changed or deleted, except that each can be voided once. No new one is dated before 1980, and a receipt is from the shipment's assigned mover.
- **No item vanishes.** None is deleted while it's missing or signed for, or without a strike that has its line as it stood and names an account. No strike is changed or deleted.
- **Claims are final.** None is changed or deleted, except that it can be settled once and withdrawn once. An item has at most one standing claim, and no claim is paid more than it asks.
- **A claim stays true of its item.** It's filed for a missing item, and names the last signer, if any. While it stands, neither the delivery that started its period nor a receipt for its item is voided. No new receipt lists the item until the claim is settled or withdrawn.

### Only tested
The proofs stop at the items in memory. They trust that a route loads the right facts, checks the same paper that it stores, and saves what the rules decided. Tests cover that, and everything else below. Among them, a plain model of the paperwork checks every item's status, mover and dates, and the move's counts, weights, strikes and claims, after each step.
- **What the rules are told.** That covers reading tags, choosing which items to load, counting a move's items, the time, and the caller's role. It also covers finding a shipment's kind, the `storage` shipments, the tags that are taken, stored or claimed, whether a claim is settled, the papers that keep a line from its mover, and the receipt that an item goes back to.
- **What's saved.** That covers the items' rows, the item and amount of a claim or a settlement, and which claim is withdrawn. It also covers the name and date that are put on a record.
- **The routes' own refusals.** They refuse a repeated tag, a receipt with no tags, and a date in the future or before 1980. They refuse to add to a delivered or `from_storage` shipment, or to void a delivery that isn't the latest or that a claim rests on. They also refuse to deliver a `storage` shipment, so goods that are lost there have to be transferred to a `from_storage` one first.
- **What the replies show.** That covers which tag and fault a refusal names, a claim's status, a move's totals of cents, and the order and filters of the lists. The database works each deadline out again to sort and narrow the missing list.
- **Who may see and do what.** Two tests change what's on another mover's shipment, and compare all that a mover is sent. They stay under the quota, keep the counters out of it and don't compare timing.
- **Races, retries and speed.** One script sends the largest requests to two real servers. Another times the lists of a 10,000-item loss, among 400 and 120,000 small moves.
