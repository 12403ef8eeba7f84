# Notes

## Rules that must always hold
1. Every tagged item is awaiting pickup, in a mover's care, delivered or declared missing, and only one of these.
2. Nothing goes missing unnoticed: once a shipment is delivered, each of its items is one that the family signed for, or is declared missing. A missing item stays missing until the family signs for it, or the delivery that left it out is voided.
3. An item's claim period starts with the delivery that should have included it. No other delivery starts it or moves it.
4. Goods moved out of storage never count against the allowance twice, and work equipment never counts at all.
5. Stored goods are never transferred to an `urgent` or `main` shipment, even by way of another, whichever mover took them into storage. No item becomes delivered while it's on a `storage` shipment.
6. The mover named for an item is the one on its latest receipt that hasn't been voided.
7. However late a receipt is entered, it never changes the status, the deadline or the weight of an item that's missing or delivered. No mover is named for an item by one that's dated after the item came, or should have come.
8. A mover never changes or strikes a line that an officer has corrected.
9. No item leaves an inventory without a record of who struck it, and that record is never changed or removed.
10. A family sees only its own moves, a mover only the shipments it's assigned, and nobody signs in another's name.
11. An item never has two standing claims, and no claim is paid more than it asks.
12. An open claim is always for a missing item, and names the mover who last signed for it, if any.
13. A family is never refused as too late before the deadline has passed everywhere, and can never file after that.
14. A claim is never removed, and withdrawing it erases nothing. Claims change no item's status, weight or deadline.

## Other rules

### Requests
- Every officer sees every move. The admin sees only accounts, but can issue a token for any of them.
- A tag is a lot of up to 20 letters and digits, a hyphen and a number of up to nine digits. Case and the number's leading zeros don't matter.
- A request with one bad or repeated tag is refused whole, since a mistyped tag would otherwise declare a real item missing.
- A name or a description has up to 200 characters and isn't blank. A request that lists items has up to 4 MiB.
- A page of one move's missing list comes within two seconds, however it's narrowed, even for 10,000 items among 120,000 moves.

### The inventory
- Weights are whole pounds for each item, from 1 to 1,000,000, and an allowance has the same range. Every listed item is weighed, whatever its status. Work equipment has no cap.
- An officer may correct a line at any time. A mover's correction or strike gets 403 `officer_only` in two cases, which come in this order, and before any fault in its body:
  1. The item no longer awaits pickup, or a voided receipt lists its tag, or its shipment has a delivery, even a voided one.
  2. An officer has corrected the line, even if that changed nothing. This follows the item wherever it's transferred, though a mover may still sign for it. A new line with a struck tag starts out uncorrected.
- A struck line is no item: it has no status, and adds nothing to any weight, count or quota. Its tag may be listed again, and each strike has its own record, dated in UTC. A move's strikes have no limit.
- A shipment that has been delivered takes no more items.

### Storage
- An item is stored while an unvoided receipt of a `storage` shipment lists it, wherever it's transferred later. Its transfer to an `urgent` or `main` shipment gets 409 `stored_goods`. A delivery gets 409 `in_storage` for the first of its tags that's now on a `storage` shipment, signed for or not. Any other fault in the request comes before either.
- Storage stays with the move that stored it. It's delivered under that move, however many years later, and counts against no other.

### Papers
- A paper's date is the local one. It can't be later than today in the earliest time zone, or earlier than its items' last receipt, and a delivery's can't be earlier than its shipment's first. `ancient_date` ranks with `future_date`, before any fault in the items.
- A mover can't sign for an item whose last receipt is its own, except on a `storage` shipment other than that receipt's.
- A late receipt may list a missing or delivered item, if it's dated no later than the item's `expected_on` and `delivered_on`, where it has them. A later date gets 409 `declared_missing` or `already_delivered`, by the item's status. That comes before `already_signed`, and then `out_of_order`. `already_claimed` comes after every other fault in the request.
- A delivery needs a tag of its own shipment. If it has no tags, the shipment needs an item that awaits pickup or is in a mover's care.
- An item that no mover signed for goes missing like any other, and no mover is named. A missing item can't be transferred or struck, but the family may sign for it on a later delivery of any shipment.
- An officer can void a receipt once, unless an unvoided one that was entered later lists any of its tags, or one of its items is delivered or missing. Each item goes back to its previous unvoided receipt, or else awaits pickup, and keeps its shipment and weight.
- A voided paper counts for no rule but the one on a mover's edits. So its tags may be signed for again.

### Claims
- A claim period is 1 to 3,650 calendar days, and can't change while the move has a delivery. The deadline is the last day to claim, and doesn't skip weekends.
- A claim asks 1 to 100,000,000 cents. One that's filed after the deadline has passed everywhere is late, even if it replaces a withdrawn one that was on time.
- A standing claim is `settled` once it's settled, even if the item turns up. Until then it's `open` while the item is missing and `recovered` while it's delivered, so voiding that delivery reopens it, even after the deadline.
- A filing, a settlement or a withdrawal names 1 to 10,000 tags, and is refused for the first faulty one in its list.
- A claim keeps the item's shipment, description and last signer as they stood at filing, even once it's withdrawn. Its dates are in UTC, but for `recovered_on`, which is the item's `delivered_on` while the claim stands.
- A move's `open_cents` is what its open claims ask, and its `paid_cents` is what was paid on those that stand.
- An item stays on the missing list after its claim is filed, paid or overdue. `?claimed=` goes by whether it has a standing claim.

### Data from earlier builds
- What an earlier build accepted stands, even if it would be refused today. Stored goods stay on an `urgent` or `main` shipment, and a delivery out of a `storage` shipment or a paper from before 1980 can be read and voided. A correction that such a build didn't mark as an officer's doesn't count as one.
