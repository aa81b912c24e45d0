// Types that several routes read or send.
import json { Json }
import sql { Row }
import unicode
import server/owned

// The name of a person or a company, or a book's title.
pub type Name = Text
  where it.char_count() <= 300 and not unicode.trim(it).is_empty(),
    "must have 1 to 300 characters, and not be blank"

pub data Added is Json, Row { id: Int }

// Reads a list's `after` and `limit` from the query string.
pub type Paging = owned.Wanted<100>
