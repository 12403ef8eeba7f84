// What the routes' requests have in common.
import server/owned

pub type Name = Text where not it.is_blank(), it.char_count() <= 200

// Reads a list's `after` and `limit` from the query string.
pub type Paging = owned.Wanted<200>
