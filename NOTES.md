# Notes

## Open questions for the owner
- **How long is the claim period?** The spec doesn't say. It's 180 calendar days, unless the officer gives the move another.
- **Is exempt work equipment capped?** The spec gives no cap, so all of it is left out. The mover marks it, and an officer can overrule that.
- **Is an item missing if it's on the inventory, but no mover ever signed for it?** Here it is, once its shipment is delivered without it, and no mover is named. Otherwise a mover who skipped a signature would cost the family its claim.
- **Does storage left from earlier orders count against a later move?** Here it doesn't. Goods stay with the move that stored them, and are delivered under it, however many years later.

## Rules that must always hold
1. Every tagged item is awaiting pickup, in a mover's care, delivered or declared missing, and only one of these.
2. Nothing goes missing unnoticed: once a shipment is delivered, each of its items is one that the family signed for, or is declared missing.
3. An item's claim period starts with the delivery that should have included it. No other delivery starts it or moves it.
4. Goods moved out of storage never count against the allowance twice, and work equipment never counts at all.
5. The mover named for a missing item is the last one who signed for it.
6. A family sees only its own moves, a mover only the shipments it's assigned, and nobody signs in another's name.
