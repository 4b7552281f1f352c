// Types that several routes read from a request.
import json { Json }
import sql { Row }
import server/owned

pub type Name = Text where 1 <= it.char_count() <= 100

const code_characters = ascii_set_where(c => c is 'A'..='Z' | '0'..='9' | '.' | '-' | '_' | '&')

fn is_code(text: Str) -> Bool {
  first = text.get(0) else return false
  first is 'A'..='Z' | '0'..='9' and text.size <= 32 and text.bytes.all(c => code_characters.has(c))
}

// Names a fund, a stock or a broker. It has only one spelling, so that "acme" and "ACME" can't end
// up as two orders.
pub type Code = Text where is_code(it), "must be 1 to 32 capital letters, digits or . - _ &"

// A broker's own name for a fill or a confirmation.
pub type Reference = Text where 1 <= it.char_count() <= 100

pub type Side = buy | sell
pub Side is Json
pub Side is Row

// A list's `after` and `limit`, from the query string.
pub type Paging = owned.Wanted<1000>
