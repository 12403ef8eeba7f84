// Why a change to a move's items is refused.
import ./tag { Tag }

pub table Reason | message: Literal {
  unknown_tag    | "This tag isn't on the inventory."
  tag_taken      | "This tag is already on the move's inventory."
  too_many_items | "The move has as many items as it can hold."
  signed_for     | "An item that someone has signed for stays on the inventory."
}

pub data Refusal { reason: Reason, tag: Tag? = none }
