# Household Move Inventory

An HTTP service on Postgres that checks off a military family's belongings across several shipments and years of storage. Movers list and sign for tagged items, and the family signs for deliveries. A relocation officer sees the excess weight, what's missing, which mover last signed for it and when the claim is due, and follows each claim from filing to settlement. NOTES.md has the rules.

## Running it
It needs Postgres 14 or later, and creates its tables as it starts.

    stet build
    export ADMIN_TOKEN=choose-a-long-random-secret
    kit/bin/with-database tmp/main

That serves http://127.0.0.1:8080 on a development database. Set DATABASE_URL to use your own, HOST and PORT to listen elsewhere, and HOSTS to the names that it answers to.

## A first move
In another shell, with the same ADMIN_TOKEN and a new database:

```sh
api() { curl -s -H "Authorization: Bearer $1" -X "$2" "127.0.0.1:8080$3" ${4:+--json "$4"}; echo; }
account() {
  id=$(api $ADMIN_TOKEN POST /accounts "{\"name\": \"$1\", \"role\": \"$2\"}" | jq .id)
  api $ADMIN_TOKEN POST /accounts/$id/token | jq -r .token
}
officer=$(account Reyes officer) family=$(account Ito family)
vault=$(account Vault mover) atlas=$(account Atlas mover)

# Three things go into storage.
api $officer POST /moves '{"family_id": 2, "allowance_lb": 500}'
api $officer POST /moves/1/shipments '{"kind": "storage", "mover_id": 3}'
api $vault POST /shipments/1/items '{"items": [
  {"tag": "RED-1", "description": "Piano", "weight_lb": 480},
  {"tag": "RED-2", "description": "Canoe", "weight_lb": 70},
  {"tag": "RED-3", "description": "Flight manuals", "weight_lb": 90, "is_work_equipment": true}]}'
api $vault POST /shipments/1/receipts '{"signed_by": "Lee", "signed_on": "2023-06-01", "tags": ["RED-1", "RED-2", "RED-3"]}'

# Years later two are sent for, and one arrives.
api $officer POST /moves/1/shipments '{"kind": "from_storage", "mover_id": 4}'
api $officer POST /shipments/2/transfers '{"tags": ["RED-1", "RED-2"]}'
api $atlas POST /shipments/2/receipts '{"signed_by": "Kim", "signed_on": "2026-11-28", "tags": ["RED-1"]}'
api $family POST /shipments/2/deliveries '{"signed_by": "A. Ito", "signed_on": "2026-12-01", "tags": ["red-001"]}'

api $officer GET /moves/1        # 550 lb count, so 50 lb are excess.
api $officer GET /missing-items  # The canoe, last signed for by Vault. Claim by 2027-05-30.

# The canoe is claimed for $900, and settled at $750.
api $officer POST /moves/1/claims '{"items": [{"tag": "RED-2", "claimed_cents": 90000}]}'
api $officer POST /moves/1/settlements '{"items": [{"tag": "RED-2", "paid_cents": 75000}]}'
api $family GET /claims
```

## Routes
| Route | Who | What it does, or takes |
|-|-|-|
| `POST /accounts` | admin | `name`, and a `role` of `family`, `mover` or `officer` |
| `POST /accounts/:id/token` | admin | Issues a token, and ends the last one |
| `GET /accounts` | admin, officer | Lists the accounts |
| `POST /moves` | officer | `family_id`, `allowance_lb` and optionally `claim_days` |
| `PATCH /moves/:id` | officer | `allowance_lb` or `claim_days` |
| `GET /moves` | family, officer | Lists the moves |
| `GET /moves/:id` | family, officer | The pooled weight, how many items have each status, and under `claims`, the `open_cents` and `paid_cents` |
| `GET /moves/:id/items` | family, officer | Every item, with its status, last mover and dates |
| `GET /missing-items` | family, officer | Earliest deadline first. Narrow it by `?move_id=`, `?due_from=` or `?claimed=`, which is `true` or `false` |
| `POST /moves/:id/shipments` | officer | `mover_id`, and a `kind` of `urgent`, `main`, `storage` or `from_storage` |
| `PUT /shipments/:id/mover` | officer | Passes a shipment on to another `mover_id` |
| `POST /shipments/:id/transfers` | officer | Puts `tags` on this shipment, to take them out of storage or split a load. Stored goods can't go on an `urgent` or `main` one |
| `GET /shipments` | family, mover, officer | Narrow it by `?move_id=` |
| `GET /shipments/:id/items` | family, mover, officer | One shipment's inventory |
| `POST /shipments/:id/items` | mover | Adds `items` to it |
| `PATCH /shipments/:id/items/:tag` | mover, officer | `description`, `weight_lb` or `is_work_equipment`. Once an officer has corrected an item, a mover can't correct or strike it |
| `DELETE /shipments/:id/items/:tag` | mover, officer | Strikes an item that awaits pickup |
| `GET /moves/:id/strikes` | family, officer | Each struck line as it stood, oldest first, with `struck_by` and `struck_on` |
| `POST /shipments/:id/receipts` | mover | `signed_by`, `signed_on` and the `tags` that it took. They may be missing or delivered already, if it's dated no later than they came or should have come |
| `GET /moves/:id/receipts` | family, officer | With `?tag=`, one item's chain of custody. A voided receipt has a `voided_by` |
| `POST /moves/:move_id/receipts/:id/void` | officer | Undoes a receipt that was entered by mistake. First void its items' later receipts and deliveries |
| `POST /shipments/:id/deliveries` | family | `signed_by`, `signed_on` and the `tags` that came, none of which may be on a `storage` shipment. The rest of this shipment is then missing |
| `GET /moves/:id/deliveries` | family, officer | What the family has signed |
| `POST /moves/:move_id/deliveries/:id/void` | officer | Undoes a delivery that was entered by mistake. First withdraw the claims whose period it started |
| `POST /moves/:id/claims` | family, officer | Claims missing `items`, each a `tag` and `claimed_cents`. From 12:00 UTC on the day after the deadline, only an officer may |
| `POST /moves/:id/settlements` | officer | Settles the open claims of `items`, each a `tag` and `paid_cents`. 0 is a denial |
| `POST /moves/:id/withdrawals` | family, officer | Withdraws the claims on `tags`, so that they can be claimed again. A family may withdraw only open ones |
| `GET /claims` | family, officer | In the order filed. Narrow it by `?move_id=`, `?mover_id=` or a `?status=` of `open`, `settled`, `recovered` or `withdrawn` |

A list has up to 200 `items`, or `?limit=`, and a `next` to send as `?after=` if there are more. A page of receipts or deliveries may have fewer, to stay within 100,000 tags. A refusal has an `error`, often a `code`, and a `field` that names the field or the tag at fault. Send an `Idempotency-Key` header to make a write safe to retry.

## Transfers have no date
If an item is transferred to a shipment that has already arrived, but whose delivery isn't entered yet, that older delivery declares it missing. Its claim period may then be over already. To mend that, an officer voids the delivery and transfers the item away, and the family enters the delivery again.

## A mistyped tag may be another good one
A delivery that lists an item on a `storage` shipment is refused with 409 `in_storage`. If that item really came, an officer first transfers it to a `from_storage` shipment that hasn't been delivered, and the family then signs for it.

Tags from the move's other shipments are taken, and a slip onto one of those can't be told from a carton on the wrong truck. To mend one, an officer voids the delivery, and the family enters it again.

## A wrong year may be a possible one
A receipt or a delivery that's dated before 1980-01-01 is refused with 400 `ancient_date`. A wrong year from 1980 on can't be told from an old paper, so such a delivery's claim period may be over already. To mend that, an officer voids the paper, and it's entered again.

## A claim holds up a late receipt
A claim names the mover who had last signed when it was filed. So while an item's claim is `open` or `recovered`, a receipt that lists it gets 409 `already_claimed`. To mend that, withdraw the claim, have the mover enter the receipt, and file again. After the deadline only an officer can file, and the new claim is marked late. A settled claim doesn't hold a receipt up, and goes on naming the earlier mover.

## Goods are stored once the warehouse signs
A transfer to a `storage` shipment doesn't store anything. Its mover has to sign there, even for goods that it picked up itself. Until it does, they can still be transferred to an `urgent` or `main` shipment.

## A second warehouse can tag goods again
A `storage` shipment that takes over stored goods may also list new ones. If its mover lists the stored goods again under new tags, the service can't tell, and they count twice. To mend that, an officer voids any receipt for the second tag, and strikes it.

## What a mover can learn
A mover sees the shipments that it's assigned, and everything about the items on them, including the last mover who signed for one, and the day that it came, even with another shipment. It sees no claims, but a receipt that's refused with `already_claimed` tells it that one of those items has an unsettled one. An edit that's refused can tell it that an officer has corrected that item. Of the move's other shipments it can learn:
- **Which tags are in use.** Listing one is refused with `tag_taken`. That doesn't say which shipment has it, what it is or what became of it.
- **How many items they hold in all,** from how long a list has to be for the move's quota of 10,000 to refuse it with `too_many_items`. It needn't save any item to find that out.
- **Whether a voided receipt lists one of its own tags,** since correcting or striking that item is refused with `officer_only`. That doesn't say whose receipt it was.

Ids, and the `next` of a page, come from counters that the whole service shares. Their gaps show any caller roughly how much else has been entered, but not what or by whom.

## What's proved, and what's tested
**Proved of every change to items that's saved,** whichever route asks for it (src/core/change.stet):
- Only listing adds an item, and it starts out awaiting pickup. Only its own strike removes one, and only while it awaits pickup.
- An item's description, weight and exemption change only by its correction, and its shipment only by its transfer.
- Once an officer has corrected an item, only an officer changes its description, weight or exemption, or strikes it.
- A stored item is never transferred to an `urgent` or `main` shipment, wherever it is now. It counts as stored only once a mover has signed for it on a `storage` shipment. That may be the mover who already had it in its care.
- An item's last signer changes only by a receipt that lists it, which is dated no earlier than the one before, or by voiding its last receipt.
- An item is delivered only by a delivery that lists it, and not again unless that one is voided. None becomes delivered while it's on a `storage` shipment.
- An item's claim period starts with the first delivery of its own shipment, and only voiding that delivery undoes it.
- So a missing item stays missing until the family signs for it, or the delivery that left it out is voided. Meanwhile it keeps its shipment.
- A receipt never changes the status, the deadline or the weight of a missing or delivered item.
- Only a receipt changes the last signer of a missing or delivered item, and not while the item's claim is `open` or `recovered`.
- An item never comes to name a mover who signed after the day that it came, or should have come.
- Only listing, correcting or striking an item changes the counted weight. A receipt, a transfer, a delivery or a voiding never does.

**Proved of each rule in src/core/,** for any inventory. A route may refuse a request that its rule accepts, for the reasons under "Only tested". A claim stands until it's withdrawn.
- An item has one status. It's missing exactly when a delivery should have included it and none did.
- A list of items, a correction, a strike, a receipt, its voiding, a transfer or a delivery is accepted exactly when the items allow it. So the rules refuse no valid one, and a missing item is never transferred or struck.
- A shipment with no delivery yet, and an item that hasn't come, can be reported lost, even if its mover signed for nothing. The date can't be before its items' last receipt. The route refuses this for a `storage` shipment, so goods lost there have to be transferred to a `from_storage` one first.
- After a delivery, each of its shipment's items that hadn't come yet is delivered if the family listed it, and otherwise missing.
- Every missing item has a deadline, one whole claim period after the delivery that should have included it.
- The counted weight has each tag once and no work equipment, and the excess is the part of it over the allowance.
- Claims can be filed exactly when each item is missing and has no standing claim. A family also has to file before 12:00 UTC on the day after the deadline, and a claim is late exactly when it's filed from then on.
- A settlement is accepted exactly when each item is still missing, and has an unsettled standing claim for at least that much.
- A withdrawal is accepted exactly when each item has a standing claim, which for a family has to be open. So a family can't set a settlement aside.

**The proofs stop** at the items in memory. They take on trust that the right rows were loaded, that the SQL saves what it's given, and that a route checks the same receipt or delivery that it stores. These jobs are only tested:
- Choosing which items a change loads, and counting a move's items.
- Telling a correction or a strike whether its caller is an officer.
- Finding a shipment's kind, and which of a move's shipments are `storage` ones.
- Finding that a tag is taken, that an item is stored or claimed, and whether its claim is settled.
- Finding the receipt that an item goes back to when its last is voided. The database checks this too.
- Saving a claim, a settlement or a withdrawal, with the right item and amount. What's proved is only whether it's accepted, given the caller's role and the time, which the route supplies.
- Sorting the missing list by deadline, and narrowing it. The database works the deadline out again for that.

The compiler checks that one function writes all items, apart from what src/access.stet, which declares the tables, might do itself.

**Checked by the database before each commit,** whoever writes:
- A tag is listed once in a move.
- An item's last receipt is the latest unvoided one that lists its tag, and a receipt is from the shipment's assigned mover.
- An item is delivered exactly when a delivery that hasn't been voided lists it, and only one such delivery does.
- An item's claim period starts at its shipment's first delivery, keeps its length, and is undone only by voiding that delivery.
- No new receipt or delivery is dated before 1980.
- No receipt or delivery is changed or deleted, except that each can be voided once.
- No item is deleted while it's missing or signed for.
- No item is deleted without a strike of its own, which has its line as it stood and names an account. No strike is changed or deleted.
- An item has at most one standing claim, and no claim is paid more than it asks.
- A claim is filed for a missing item, and names its last signer, if any. While it stands, the delivery that started its period isn't voided, and no receipt that lists its item is voided. No new receipt lists its item until the claim is settled or withdrawn. So an open claim's item is still missing, and has the same last signer.
- No claim is changed or deleted, except that it can be settled once and withdrawn once.

**Only tested:**
- The routes' own refusals: a repeated tag, a receipt with no tags, a date in the future or before 1980, delivering a `storage` shipment, adding to a delivered or `from_storage` one, voiding any but the latest delivery or one that a claim rests on, and a mover's edit of a line after its pickup or its shipment's delivery.
- Reading tags, loading and saving items, and what the replies show. A plain model of the paperwork checks every item's status, mover and dates, and the move's counts, weights, strikes and claims, after each step.
- Which tag and fault a receipt or a request about claims is refused for, the status that a claim is listed with, and a move's totals of cents.
- That a strike, a claim and a settlement have today's date, and that they, a withdrawal and a voiding name the caller.
- Who may see and do what. Two tests change what's on another mover's shipment, and compare all that a mover is sent. They stay under the quota, keep the counters out of it and don't compare timing.
- Races and retries.
- How fast a list is. A script times those of a 10,000-item loss, among 400 and 120,000 small moves.

The service can't tell if someone puts a second tag on the same carton and lists it as new.
