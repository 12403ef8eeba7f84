// Looks things up in a move's papers, which are its receipts and its deliveries.
import sql { Row }
import server/db { Page, Tx }
import server/row
import ./access { OpenMove, Receipts }
import ./wire { Paging }

const max_page_tags = 100_000

// A paper may list a whole move, so a page has fewer papers if the longest has many tags.
pub fn page<R: Row + Owned, T: sql.Named>(
  edit tx: Tx,
  rows: sql.Writable<T, sql.Everyone>,
  paging: Paging,
) -> Page<R> {
  most_tags = row.required(tx.one<Size>("select coalesce(max(cardinality(tags)), 0) from {rows}"))
  wanted = paging.page()
  limit = min(wanted.limit, max_page_tags / max(most_tags, 1))
  tx.page<R>(rows, "id", db.PageRequest { ..wanted, limit })
}

pub fn unvoided_receipts(move: OpenMove) -> sql.Writable<Receipts, sql.Everyone> {
  access.receipts_of(move).where("voided_by is null")
}

// Returns the id of the shipment's latest delivery that hasn't been voided.
pub fn latest_delivery_id(edit tx: Tx, move: OpenMove, shipment_id: Int) -> Int? {
  tx.one<Int>("""
    select id from {access.deliveries_of(move)}
    where shipment_id = {shipment_id} and voided_by is null order by id desc limit 1
    """)
}
