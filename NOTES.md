# Notes

## Open questions for the owner
- **May a `storage` shipment that takes over stored goods also list new ones?** Here it may. So a second warehouse could list those goods again under new tags, and they would count twice.
- **Should a move's strikes have a limit?** They have none, since a struck line uses no quota. A mover who keeps listing and striking can make the list as long as it likes.

## Rules that must always hold
1. Every tagged item is awaiting pickup, in a mover's care, delivered or declared missing, and only one of these.
2. Nothing goes missing unnoticed: once a shipment is delivered, each of its items is one that the family signed for, or is declared missing. A missing item stays missing until the family signs for it, or the delivery that left it out is voided.
3. An item's claim period starts with the delivery that should have included it. No other delivery starts it or moves it.
4. Goods moved out of storage never count against the allowance twice, and work equipment never counts at all.
5. The mover named for an item is the one on its latest receipt that hasn't been voided.
6. A family sees only its own moves, a mover only the shipments it's assigned, and nobody signs in another's name. README.md gives the little that a mover can learn of the other shipments.
7. Stored goods are never transferred to an `urgent` or `main` shipment, even by way of another.
8. No item leaves an inventory without a record of who struck it, and that record is never changed or removed.

## Other rules
- A tag is a lot of up to 20 letters and digits, a hyphen and a number of up to nine digits. Case and the number's leading zeros don't matter.
- Weights are whole pounds for each item, from 1 to 1,000,000, and an allowance has the same range. Every listed item is weighed, whatever its status, so the excess shows before pickup.
- Work equipment has no cap. The mover marks it, and an officer can overrule that.
- A claim period is 180 calendar days, unless the officer gives the move another, from 1 to 3,650. It can't change while the move has a delivery. The deadline is the last day to claim, and doesn't skip weekends.
- The service gives a claim's deadline, and doesn't yet track the claim. An item stays on the missing list after its claim is filed, paid or overdue.
- A request with one bad or repeated tag is refused whole, since a mistyped tag would otherwise declare a real item missing.
- An item stays in a mover's care until the next mover or the family signs for it. A mover can't sign again for what it already holds.
- An item can be struck only while it awaits pickup. Its mover may correct or strike it until any of the move's receipts lists its tag or its shipment has a delivery, even if that paper is voided. An officer may correct it at any time.
- A strike's record has the line as it stood, and the date in UTC. A struck line is no item: it has no status, and adds nothing to any weight, count or quota. Its tag may be listed again, and each strike has its own record.
- A `storage` shipment is never delivered. Its goods leave on a `from_storage` one, which takes no new inventory.
- An item is stored once an unvoided receipt of a `storage` shipment lists it, wherever it's transferred later. Its transfer to an `urgent` or `main` shipment gets 409 `stored_goods`, unless the request has another fault. One that's already on such a shipment stays there.
- Storage stays with the move that stored it. It's delivered under that move, however many years later, and counts against no other.
- A transfer has no date. README.md gives that limit and its remedy.
- A delivery may include tags from the move's other shipments, but needs one of its own. A delivery with no tags reports the loss of a whole shipment, which needs an item that awaits pickup or is in a mover's care.
- An item that no mover signed for is missing once its shipment is delivered without it, and no mover is named.
- The family may sign for a missing item on a later delivery of any shipment. It can't be transferred or struck, even if no mover signed for it.
- A shipment that has been delivered takes no more items.
- A signature's date is the local one on the paper. It can't be later than today in the earliest time zone, or earlier than its items' last receipt or its shipment's first delivery.
- Only a shipment's latest delivery can be voided. It stays on record, and no longer counts for any rule here but the one on a mover's corrections.
- An officer can void a receipt once, unless an unvoided one that was entered later lists any of its tags, or one of its items is delivered or missing. Each item goes back to its previous unvoided receipt, or else awaits pickup, and keeps its shipment and weight.
- A voided receipt stays on record, and likewise counts only for the rule on a mover's corrections. So a mover may sign for its tags again.
- Every officer sees every move. The admin sees only accounts, but can issue a token for any of them.
- A move holds up to 10,000 items, a name or a description 200 characters, and a request that lists items 4 MiB.
- The quota is the whole move's, and ids are sequential, though a mover can learn a little from each.
