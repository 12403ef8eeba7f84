// What the routes' requests and replies have in common.
import error
import json { Json }
import time { Date }
import server/db { Page }
import server/http
import server/owned
import ./core/item { Status }
import ./core/name { Name }
import ./core/refusal { Refusal }
import ./core/tag { Tag }
import ./records { ItemDetail }

// Reads a list's `after` and `limit` from the query string.
pub type Paging = owned.Wanted<200>

// The limits for a route whose body may name every item of a move.
pub const whole_inventory = http.Options { max_body: 4 << 20 }

// A repeated tag is refused, since it's likely to be a slip for another.
pub type Tags = List<Tag> where are_distinct(it), "can't repeat a tag"

pub fn are_distinct(tags: [Tag]) -> Bool { Set.of(tags).size == tags.size }

// The reply's `field` names the tag at fault.
pub fn error_for(refusal: Refusal) -> error.Error {
  reason = refusal.reason
  failure = match reason.kind {
    :conflict => error.conflict("{reason.message}", code: "{reason}")
    :officer_only => error.forbidden("{reason.message}", code: "officer_only")
  }

  if refusal.tag is some(tag) { error.with_field(failure, "{tag}") } else { failure }
}

// What a mover or a family sends to sign for some items. The date is the local one on the paper,
// which may be entered later.
pub data Signature is Json { signed_by: Name, signed_on: Date, tags: Tags }

// How far ahead of UTC the earliest time zone is.
const max_utc_offset = 14h

pub fn Signature.check_date_is_possible(self) {
  latest = time.date(Clock.now() + max_utc_offset)
  error.check(
    @signed_on <= latest,
    "A signature can't be dated in the future.",
    code: "future_date",
  )

  // A slip in the year would start a claim period that's long over.
  error.check(
    @signed_on.year >= 1980,
    "A signature can't be dated before 1980.",
    code: "ancient_date",
  )
}

pub data ItemView {
  move_id: Int,
  shipment_id: Int,
  tag: Tag,
  description: Text,
  weight_lb: Int,
  is_work_equipment: Bool,
  status: Status,
  last_mover_id: Int?,
  last_mover_name: Text?,
  last_signed_on: Date?,
  expected_on: Date?,
  delivered_on: Date?,
  claim_due_on: Date?,
}

pub ItemView is Json { writes_null = true }

pub fn item_page(page: Page<ItemDetail>) -> Page<ItemView> {
  Page { items: page.items.map(item_view), next: page.next }
}

fn item_view(detail: ItemDetail) -> ItemView {
  item = detail.item()
  ItemView {
    move_id: detail.move_id,
    shipment_id: detail.shipment_id,
    tag: detail.tag,
    description: detail.description,
    weight_lb: detail.weight_lb,
    is_work_equipment: detail.is_work_equipment,
    status: item.status(),
    last_mover_id: detail.last_mover_id,
    last_mover_name: detail.last_mover_name,
    last_signed_on: detail.last_signed_on,
    expected_on: detail.expected_on,
    delivered_on: detail.delivered_on,
    claim_due_on: item.claim_due_on(detail.claim_days),
  }
}
