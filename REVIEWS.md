# Reviews

## 2027-01-08, at 58acb27
**No bug found.** All of this was tried over HTTP, on the built server and Postgres:
- About 70,000 random requests on 500 moves, against a separate model written from NOTES.md. They mixed late receipts, wrong trucks, transfers, voidings, strikes and claims. The model agreed on which were accepted, and on the items, weights and claims.
- Odd tags, text, dates, patches and queries, and a family's filing on each side of its deadline.
- Strangers of each role, repeats with and without a key, and 720 races of twelve kinds.
- A kill during 40 late receipts, and a retry of each after the restart. Each was saved once.
- Moves of 10,000 items, where a write took 1 to 2 s, and at worst 7 s. With 850,000 items in the database, the slowest list took 1 s. With 32 moves of 1,000 items written at once, all succeeded, the slowest in 13 s.
- README.md's remedies for an undated transfer and for a second tag. Both work.

### Gaps for the owner to decide
Each was seen, and each follows NOTES.md as it's written. The worst come first.

1. **Goods that a mover stores in its own warehouse escape rule 7.** Atlas lists A-1, of 400 lb, on a `main` shipment and signs for it. An officer transfers it to Atlas's `storage` shipment. Atlas's receipt there gets 409 `already_signed`, so A-1 never counts as stored. Its transfer to Coast's `main` shipment then gets 204, where stored goods get 409 `stored_goods`. Coast lists what it loads as C-1, and the move counts 800 lb, with 300 lb of false excess. Should being on a `storage` shipment, in a mover's care, count as stored?
2. **A prompt claim keeps the blame on the warehouse.** This is the open question in NOTES.md. In the ticket's case 1, the family first claims N-2. Atlas's receipt then gets 409 `already_claimed`, though the ticket has no such exception, and all of its items still name Vault. If the officer settles the claim, the receipt is taken, and the item names Atlas while the paid claim names Vault. The other way out is to withdraw the claim, but a family that does so after the deadline gets 204, and then `too_late` when it files again.
3. **A payment drops out of the total when its claim is withdrawn.** N-2 is settled at 900 cents. To void a mistaken late receipt, the officer has to void the delivery, and so has to withdraw that claim. The move's `paid_cents` falls to 0. Once the delivery is entered again, N-2 can be claimed and settled for 900 more, with no warning. The claims list then shows 1,800 paid, and the move 900. Is a withdrawn payment always taken back, or never paid?
4. **A mover can undo an officer's ruling on work equipment.** Before pickup, an officer sets `is_work_equipment` to false on a 900 lb item, and the excess is 400 lb. The mover sets it back, gets 204, and the excess is 0. Nothing records either correction.
5. **The limits that README.md names are real.** A second warehouse's new tag counted an item twice. A delivery dated 2026-01-01, entered after today's transfer, made a stored item missing with its deadline already past. Neither gave a warning.
6. **A date has no lower limit.** If no mover has signed, a delivery dated 0026-12-01 is accepted, and its claims were due on 0027-05-30. An officer can void it.

### Small things
- NOTES.md says that a signature's date can't be earlier than its shipment's first delivery. Since the last ticket that's true only of a delivery.
- A receipt or a delivery with 330,000 tags, which fits in 4 MiB, got 500 for using too much CPU time. With 300,000 it got 409 `unknown_tag`. No real paper is that long.
