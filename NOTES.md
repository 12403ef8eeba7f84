# Notes

## Rules that must always hold
1. Every tagged item is awaiting pickup, in a mover's care, delivered or declared missing, and only one of these.
2. Nothing goes missing unnoticed: once a shipment is delivered, each of its items is one that the family signed for, or is declared missing. A missing item stays missing until the family signs for it, or the delivery that left it out is voided.
3. An item's claim period starts with the delivery that should have included it. No other delivery starts it or moves it.
4. Goods moved out of storage never count against the allowance twice, and work equipment never counts at all.
5. The mover named for an item is the one on its latest receipt that hasn't been voided.
6. A family sees only its own moves, a mover only the shipments it's assigned, and nobody signs in another's name. README.md gives the little that a mover can learn of the other shipments.
7. Stored goods are never transferred to an `urgent` or `main` shipment, even by way of another, whichever mover took them into storage.
8. No item leaves an inventory without a record of who struck it, and that record is never changed or removed.
9. An item never has two standing claims, and no claim is paid more than it asks.
10. An open claim is always for a missing item, and names the mover who last signed for it, if any.
11. A family is never refused as too late before the deadline has passed everywhere, and can never file after that.
12. A claim is never removed, and withdrawing it erases nothing. Claims change no item's status, weight or deadline.
13. A receipt never changes the status, the deadline or the weight of an item that's missing or delivered.
14. No mover is named for an item by a receipt that's dated after the item came, or should have come.
15. No item becomes delivered while it's on a `storage` shipment.
16. A mover never changes or strikes a line that an officer has corrected.

## Other rules
- A tag is a lot of up to 20 letters and digits, a hyphen and a number of up to nine digits. Case and the number's leading zeros don't matter.
- Weights are whole pounds for each item, from 1 to 1,000,000, and an allowance has the same range. Every listed item is weighed, whatever its status, so the excess shows before pickup.
- Work equipment has no cap. The mover marks it, and an officer can overrule that.
- A claim period is 180 calendar days, unless the officer gives the move another, from 1 to 3,650. It can't change while the move has a delivery. The deadline is the last day to claim, and doesn't skip weekends.
- A claim is for one missing item, and asks 1 to 100,000,000 cents. It stands until it's withdrawn, and the item may then be claimed again.
- A claim is late from 12:00 UTC on the day after its deadline. Only an officer may file it then, even if it replaces a withdrawn one that was on time.
- A standing claim is `settled` once it's settled, even if the item turns up. Until then it's `open` while the item is missing and `recovered` while it's delivered, so voiding that delivery reopens it, even after the deadline.
- An officer settles an open claim once, for anything from 0, a denial, to what it asks. The family may withdraw an open claim, and an officer any that stands.
- A filing, a settlement or a withdrawal names 1 to 10,000 tags, and is refused for the first faulty one in its list.
- A claim keeps the item's shipment, description and last signer as they stood at filing. Its dates are in UTC, but for `recovered_on`, which is the item's `delivered_on` while the claim stands.
- A move's `open_cents` is what its open claims ask, and its `paid_cents` is what was paid on those that stand.
- An item stays on the missing list after its claim is filed, paid or overdue. `?claimed=` goes by whether it has a standing claim.
- A page of one move's missing list comes within two seconds, however it's narrowed, even for 10,000 items among 120,000 moves.
- A request with one bad or repeated tag is refused whole, since a mistyped tag would otherwise declare a real item missing.
- An item stays in a mover's care until the next mover or the family signs for it. A mover can't sign for an item whose last receipt is its own, except on a `storage` shipment other than that receipt's.
- A receipt may list a missing or delivered item, if it's dated no later than the item's `expected_on` and `delivered_on`, where it has them. A later date gets 409 `declared_missing` or `already_delivered`, by the item's status. That comes before `already_signed`, and then `out_of_order`.
- A late receipt never moves a claim to its mover. One for an item with an `open` or `recovered` claim gets 409 `already_claimed`, unless the request has another fault. A settled or withdrawn claim doesn't stop it, and still names the mover that it was filed against.
- An item can be struck only while it awaits pickup. Its mover may correct or strike it until any of the move's receipts lists its tag or its shipment has a delivery, even if that paper is voided. An officer may correct it at any time.
- Once an officer has corrected an item, even if that changed nothing, a mover's correction or strike gets 403 `officer_only`, wherever the item is transferred. The mover may still sign for it. Corrections from before this rule weren't recorded, and don't count. If an officer strikes the item, a new line with its tag counts as uncorrected, though a voided paper still keeps it from a mover as above.
- A strike's record has the line as it stood, and the date in UTC. A struck line is no item: it has no status, and adds nothing to any weight, count or quota. Its tag may be listed again, and each strike has its own record. A move's strikes have no limit.
- A `storage` shipment is never delivered. Its goods leave on a `from_storage` one, which takes no new inventory.
- An item is stored once an unvoided receipt of a `storage` shipment lists it, wherever it's transferred later. Its transfer to an `urgent` or `main` shipment gets 409 `stored_goods`, unless the request has another fault. One that's already on such a shipment stays there.
- A second `storage` shipment may take over stored goods, and list new ones too. README.md gives that limit and its remedy.
- Storage stays with the move that stored it. It's delivered under that move, however many years later, and counts against no other.
- A transfer has no date. README.md gives that limit and its remedy.
- A delivery may include tags from the move's other shipments, but needs one of its own. A delivery with no tags reports the loss of a whole shipment, which needs an item that awaits pickup or is in a mover's care.
- A delivery that lists an item that's now on a `storage` shipment, signed for or not, gets 409 `in_storage` for the first such tag, unless the request has another fault. One that was entered before this rule stands, and can be voided.
- An item that no mover signed for is missing once its shipment is delivered without it, and no mover is named.
- The family may sign for a missing item on a later delivery of any shipment. It can't be transferred or struck, even if no mover signed for it.
- A shipment that has been delivered takes no more items.
- A signature's date is the local one on the paper. It can't be later than today in the earliest time zone, or earlier than its items' last receipt. A delivery's can't be earlier than its shipment's first.
- A receipt or a delivery that's dated before 1980-01-01 gets 400 `ancient_date`, which ranks as `future_date` does. One that was entered before this rule stands, and can be voided.
- Only a shipment's latest delivery can be voided. It stays on record, and no longer counts for any rule here but the one on a mover's corrections.
- The delivery that started an item's claim period can't be voided while a claim on that item stands, even a settled or recovered one.
- An officer can void a receipt once, unless an unvoided one that was entered later lists any of its tags, or one of its items is delivered or missing. Each item goes back to its previous unvoided receipt, or else awaits pickup, and keeps its shipment and weight.
- A voided receipt stays on record, and likewise counts only for the rule on a mover's corrections. So a mover may sign for its tags again.
- Every officer sees every move. The admin sees only accounts, but can issue a token for any of them.
- A move holds up to 10,000 items, a name or a description 200 characters, and a request that lists items 4 MiB.
- The quota is the whole move's, and ids are sequential, though a mover can learn a little from each.
