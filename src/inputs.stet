// Types that several routes read from a request.
import json { Json }
import sql { Row }
import unicode

pub type Name = Text where 1 <= it.char_count() <= 100

const code_characters = ascii_set_where(c => c is 'A'..='Z' | '0'..='9' | '.' | '-' | '_' | '&')

fn is_code(text: Str) -> Bool {
  first = text.get(0) else return false
  first is 'A'..='Z' | '0'..='9' and text.size <= 32 and text.bytes.all(c => code_characters.has(c))
}

// Names a fund, a stock or a broker. It has only one spelling, so that "acme" and "ACME" can't end
// up as two orders.
pub type Code = Text where is_code(it), "must be 1 to 32 capital letters, digits or . - _ &"

fn is_reference(text: Str) -> Bool {
  1 <= text.char_count() <= 100
    and unicode.trim(text) == text
    and not text.has_controls()
    and not text.chars.any(unicode.is_default_ignorable)
}

// A broker's own name for a fill or a confirmation. It can't have padding or an invisible
// character, so that "x1" and "x1 " can't end up as two fills. One that an earlier build stored may
// have, so read those as Text.
pub type Reference = Text
  where is_reference(it),
    "must be 1 to 100 characters, with no control or invisible character and no white space at either end"

pub type Side = buy | sell
pub Side is Json
pub Side is Row
