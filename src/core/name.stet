// What a person or a company is called, or how an item is described.
pub type Name = Text where not it.is_blank(), it.char_count() <= 200
