// The sticker on an item. Each mover numbers its own roll from 1, so a tag has the roll's lot too.

const max_lot_size = 20

type Lot = Text where 1 <= it.size <= max_lot_size
type Number = Int where 0 <= it <= 999_999_999

// A mover and a family may type one tag years apart, so "red-042" and "RED-42" are equal.
pub type Tag { lot: Lot, number: Number }

pub Tag is Shown {
  fn text(self) -> Text { "{@lot}-{@number}" }
}

pub Tag is FromText {
  misfit = "must be a lot and a number, such as RED-42"

  fn read(text: Str) -> Tag? {
    (lot, digits) = text.trim().cut('-')
    if not lot.bytes.all(byte => byte.is_letter() or byte.is_digit()) { return none }
    number = try (try digits).to_u64()
    Tag { lot: try Lot.of(lot.upper_ascii()), number: try Number.of(number) }
  }
}
