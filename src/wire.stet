// What the routes' requests and replies have in common.
import json { Json }
import server/db { Page }
import server/http
import server/owned
import ./core/item { Status }
import ./core/tag { Tag }
import ./records { ItemDetail }

pub type Name = Text where not it.is_blank(), it.char_count() <= 200

// Reads a list's `after` and `limit` from the query string.
pub type Paging = owned.Wanted<200>

// The limits for a route whose body may name every item of a move.
pub const whole_inventory = http.Options { max_body: 4 << 20 }

pub data ItemView {
  move_id: Int,
  shipment_id: Int,
  tag: Tag,
  description: Text,
  weight_lb: Int,
  is_work_equipment: Bool,
  status: Status,
}

pub ItemView is Json { writes_null = true }

pub fn item_page(page: Page<ItemDetail>) -> Page<ItemView> {
  Page { items: page.items.map(item_view), next: page.next }
}

fn item_view(detail: ItemDetail) -> ItemView {
  item = detail.item()
  ItemView {
    move_id: detail.move_id,
    shipment_id: detail.shipment_id,
    tag: detail.tag,
    description: detail.description,
    weight_lb: detail.weight_lb,
    is_work_equipment: detail.is_work_equipment,
    status: item.status(),
  }
}
