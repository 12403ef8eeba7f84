// Finds a move's storage shipments, and the goods that they've taken in.
import sql
import server/db { Tx }
import ./access { OpenMove, Shipments, User }
import ./core/tag { Tag }
import ./papers

fn shipments(user: User, move: OpenMove) -> sql.Writable<Shipments, sql.Everyone> {
  access.shipments(user).where("move_id = {move.id} and kind = 'storage'")
}

pub fn shipment_ids(edit tx: Tx, user: User, move: OpenMove) -> Set<Int> {
  Set.of(tx.all<Int>("select id from {shipments(user, move)}"))
}

// Returns those of `tags` that an unvoided receipt of a storage shipment lists.
pub fn stored_among(edit tx: Tx, user: User, move: OpenMove, tags: [Tag]) -> Set<Tag> {
  Set.of(tx.all<Tag>("""
    select unnest({tags}::text[])
    intersect
    select unnest(tags) from {papers.unvoided_receipts(move)}
    where shipment_id in (select shipment.id from {shipments(user, move)})
    """))
}
