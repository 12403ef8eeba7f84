# Notes

## Open questions for the owner
- **Should a transfer have a date?** It has none, so that papers can be entered late. If an item is put on a shipment whose delivery isn't entered yet, that older delivery starts its claim period, which may already be over.
- **May a mover learn how many items the other shipments hold?** Besides `tag_taken`, the move's quota tells it that, in 14 refused requests at most, which save nothing. A quota for each shipment would hide it, but would leave a move's size unbounded, so the move's quota stays. Sequential ids also show how busy the whole service is.
- **How long is the claim period?** The spec doesn't say. It's 180 calendar days, unless the officer gives the move another.
- **Is exempt work equipment capped?** The spec gives no cap, so all of it is left out. The mover marks it, and an officer can overrule that.
- **Is an item missing if it's on the inventory, but no mover ever signed for it?** Here it is, once its shipment is delivered without it, and no mover is named. Otherwise a mover who skipped a signature would cost the family its claim.
- **Does storage left from earlier orders count against a later move?** Here it doesn't. Goods stay with the move that stored them, and are delivered under it, however many years later.
- **Should the service track the claim itself?** It only gives the deadline. An item stays on the missing list after its claim is filed, paid or overdue.

## Rules that must always hold
1. Every tagged item is awaiting pickup, in a mover's care, delivered or declared missing, and only one of these.
2. Nothing goes missing unnoticed: once a shipment is delivered, each of its items is one that the family signed for, or is declared missing. A missing item stays missing until the family signs for it, or the delivery that left it out is voided.
3. An item's claim period starts with the delivery that should have included it. No other delivery starts it or moves it.
4. Goods moved out of storage never count against the allowance twice, and work equipment never counts at all.
5. The mover named for an item is the one on its latest receipt that hasn't been voided.
6. A family sees only its own moves, a mover only the shipments it's assigned, and nobody signs in another's name. README.md gives the little that a mover can learn of the other shipments.
7. Stored goods are never transferred to an `urgent` or `main` shipment, even by way of another.
8. No item leaves an inventory without a record of who struck it, and that record is never changed or removed.

## Other rules
- A tag is a lot of up to 20 letters and digits, a hyphen and a number of up to nine digits. Case and the number's leading zeros don't matter.
- Weights are whole pounds for each item, from 1 to 1,000,000, and an allowance has the same range. Every listed item is weighed, whatever its status, so the excess shows before pickup.
- A claim period is 1 to 3,650 days, and can't change while the move has a delivery. The deadline is the last day to claim, and doesn't skip weekends.
- A request with one bad or repeated tag is refused whole, since a mistyped tag would otherwise declare a real item missing.
- An item stays in a mover's care until the next mover or the family signs for it. A mover can't sign again for what it already holds.
- An item can be struck only while it awaits pickup. Its mover may correct or strike it until any of the move's receipts lists its tag or its shipment has a delivery, even if that paper is voided. An officer may correct it at any time.
- A strike's record has the line as it stood, and the date in UTC. A struck line is no item: it has no status, and adds nothing to any weight, count or quota. Its tag may be listed again, and each strike has its own record.
- A `storage` shipment is never delivered. Its goods leave on a `from_storage` one, which takes no new inventory.
- An item is stored once a receipt of a `storage` shipment lists it, wherever it's transferred later. Its transfer to an `urgent` or `main` shipment gets 409 `stored_goods`, unless the request has another fault. One that's already on such a shipment stays there.
- A delivery may include tags from the move's other shipments, but needs one of its own. A delivery with no tags reports the loss of a whole shipment, which needs an item that awaits pickup or is in a mover's care.
- The family may sign for a missing item on a later delivery of any shipment. It can't be transferred or struck, even if no mover signed for it.
- A shipment that has been delivered takes no more items.
- A signature's date is the local one on the paper. It can't be later than today in the earliest time zone, or earlier than its items' last receipt or its shipment's first delivery.
- Only a shipment's latest delivery can be voided. It stays on record, and no longer counts for any rule here but the one on a mover's corrections.
- An officer can void a receipt once, unless an unvoided one that was entered later lists any of its tags, or one of its items is delivered or missing. Each item goes back to its previous unvoided receipt, or else awaits pickup, and keeps its shipment and weight.
- A voided receipt stays on record, and likewise counts only for the rule on a mover's corrections. So it makes nothing stored, and a mover may sign for its tags again.
- Every officer sees every move. The admin sees only accounts, but can issue a token for any of them.
- A move holds up to 10,000 items, a name or a description 200 characters, and a request that lists items 4 MiB.
