# Reviews

## 2027-01-08, at 58acb27
**No bug found.** All of this was tried over HTTP, on the built server and Postgres:
- About 70,000 random requests on 500 moves, against a separate model written from NOTES.md. They mixed late receipts, wrong trucks, transfers, voidings, strikes and claims. The model agreed on which were accepted, and on the items, weights and claims.
- Odd tags, text, dates, patches and queries, and a family's filing on each side of its deadline.
- Strangers of each role, repeats with and without a key, and 720 races of twelve kinds.
- A kill during 40 late receipts, and a retry of each after the restart. Each was saved once.
- Moves of 10,000 items, where a write took 1 to 2 s, and at worst 7 s. With 850,000 items in the database, the slowest list took 1 s. With 32 moves of 1,000 items written at once, all succeeded, the slowest in 13 s.
- README.md's remedies for an undated transfer and for a second tag. Both work.

### Gaps for the owner to decide
Each was seen, and each follows NOTES.md as it's written. The worst come first.

1. **Goods that a mover stores in its own warehouse escape rule 7.** Atlas lists A-1, of 400 lb, on a `main` shipment and signs for it. An officer transfers it to Atlas's `storage` shipment. Atlas's receipt there gets 409 `already_signed`, so A-1 never counts as stored. Its transfer to Coast's `main` shipment then gets 204, where stored goods get 409 `stored_goods`. Coast lists what it loads as C-1, and the move counts 800 lb, with 300 lb of false excess. Should being on a `storage` shipment, in a mover's care, count as stored?
2. **A prompt claim keeps the blame on the warehouse.** This is the open question in NOTES.md. In the ticket's case 1, the family first claims N-2. Atlas's receipt then gets 409 `already_claimed`, though the ticket has no such exception, and all of its items still name Vault. If the officer settles the claim, the receipt is taken, and the item names Atlas while the paid claim names Vault. The other way out is to withdraw the claim, but a family that does so after the deadline gets 204, and then `too_late` when it files again.
3. **A payment drops out of the total when its claim is withdrawn.** N-2 is settled at 900 cents. To void a mistaken late receipt, the officer has to void the delivery, and so has to withdraw that claim. The move's `paid_cents` falls to 0. Once the delivery is entered again, N-2 can be claimed and settled for 900 more, with no warning. The claims list then shows 1,800 paid, and the move 900. Is a withdrawn payment always taken back, or never paid?
4. **A mover can undo an officer's ruling on work equipment.** Before pickup, an officer sets `is_work_equipment` to false on a 900 lb item, and the excess is 400 lb. The mover sets it back, gets 204, and the excess is 0. Nothing records either correction.
5. **The limits that README.md names are real.** A second warehouse's new tag counted an item twice. A delivery dated 2026-01-01, entered after today's transfer, made a stored item missing with its deadline already past. Neither gave a warning.
6. **A date has no lower limit.** If no mover has signed, a delivery dated 0026-12-01 is accepted, and its claims were due on 0027-05-30. An officer can void it.

### Small things
- NOTES.md says that a signature's date can't be earlier than its shipment's first delivery. Since the last ticket that's true only of a delivery.
- A receipt or a delivery with 330,000 tags, which fits in 4 MiB, got 500 for using too much CPU time. With 300,000 it got 409 `unknown_tag`. No real paper is that long.

## 2027-01-08, at a3d23c7
**One bug found, a small one.** I found no lost data and no answer that breaks a rule. This review looked where the last didn't, over HTTP on the built server and Postgres:
- Upgrades from four earlier builds, each with the data of 5,000 random requests, while the old build was still running. Moves, items and papers read the same afterwards, and still agreed with each other after 5,000 more.
- 19,200 random requests on two servers, four callers to a move, while the database dropped 483 connections. Each failure was retried under its key, and the rows saved matched the successes exactly.
- A dump and a restore, a database with another time zone and date style, and a replaced token on a second server.
- A 10,000-item move from listing to settlement, on databases of many shapes and up to a million items, and beside steady writes to other moves. A write took 7 s at worst.
- 2,000 cartons signed for one at a time, papers entered in odd orders, paging through tied deadlines, and README.md's first move.

### Bug: the missing list can time out when it's narrowed by `?claimed=`
**Input.**
1. Enter 400 moves of 40 items. Each has one item missing and claimed. Run `analyze` in the database, as Postgres does by itself from time to time.
2. On a new move, list 10,000 items on a `main` shipment. The family reports it lost, dated 2026-12-01, as in the ticket's case 7, and claims every item.
3. The family withdraws those claims, as README.md says to do to let a late receipt in.
4. At once, an officer sends `GET /missing-items?move_id=401&claimed=false`.

**The right answer** is 200, with the first 200 items. The move is within the quota, and the same list without `claimed` takes 0.3 s.

**What it did.** It answered 504 after 30 s, and so did the retry. The third try, a minute after the first, took 0.05 s. So it comes and goes: one run without step 3 took 14 s, and another 0.02 s.

In a large database it lasts. With 120,000 moves of one claim each, loaded by SQL, step 4 got 504 in both tries. Without step 3 it took 8 to 16 s, for the family too, and `claimed=true` took 8 s. That was still so two minutes later, and after an `analyze` and a restart of the server. Also without step 3, a move of 1,000 items took 0.1 s, and I saw no delay where the other moves had no claims or three each.

### More gaps for the owner to decide
Each was seen, and each follows NOTES.md as it's written. The worst come first, and they're numbered on from the last review's.

7. **A mistyped tag can deliver something that's still in storage.** Vault stores N-1 to N-4, and N-1 and N-2 are sent for. Both arrive, but the family types N-3 for N-2, and gets 201. N-2 is then missing and can be claimed. N-3 is `delivered` though it never left the warehouse, so its later transfer gets `already_delivered`, and a claim for it gets `not_missing`. NOTES.md refuses a bad tag to prevent just this, but a slip among consecutive numbers is usually another good tag. Should a delivery refuse, or flag, an item that's on a `storage` shipment?
8. **A warehouse's late paper can't be entered once the goods are transferred.** Atlas signs for N-2, and an officer transfers it to Vault's `storage` shipment, and later to a `from_storage` one, which is delivered without it. Vault's receipt, dated when it took the item in, gets `unknown_tag` on its own shipment and 404 on the other. So the missing list blames Atlas, who had handed the item over. The ticket's case 4 asks for those refusals, but there Vault had already signed.
9. **Two late receipts of the same day name whoever is entered last.** Atlas hands a load to Coast on 2026-11-28, and Coast loses N-2. Coast's paper comes in first. An officer assigns the shipment back to Atlas so that it can enter its own, which gets 201, and N-2 then names Atlas. Undoing that means voiding the delivery.
10. **A loss shows only once the family enters that shipment's own delivery.** Two shipments come on one truck, and the family signs for B-1, A-1 and A-2 under the `urgent` one. A-3, which is the rest of the `main` one, stays `in_care` with no deadline, ten months later. An officer can't enter a delivery, and no list shows overdue shipments.
11. **A mover can strike a reported loss after it's transferred.** N-2, which nobody signed for, is declared missing, and that delivery is voided. Atlas's strike gets 403 `officer_only`. Once an officer transfers N-2 to another of Atlas's shipments, the strike gets 204. It's recorded. README.md's remedy for an undated transfer has the same two steps.
12. **No filter finds an item that was paid for and then turned up.** Its claim stays `settled`, so `?status=recovered` leaves it out, and the move's `paid_cents` keeps the payment. Only that claim's `recovered_on` shows it.
