// Reads the title of another Act, or of anything else whose provisions aren't this bill's.
import ./citations { Reader }

// Reads as far as the word that ends another's title, such as "Act". After "and", "by" or a comma,
// that word needs its capital, since "Part 1 and the regulations" isn't a title. Nor is "Part 1 and
// Schedule 2", or "Part 1 and the Customs Tariff".
pub fn eat_title(edit reader: Reader) -> Bool {
  var needs_capital = false, may_be_whole_title = true
  while reader.words.get(reader.at) is some(word) and not reader.is_at(:here) {
    var ahead = copy reader
    if needs_capital and ahead.read_citation() is some(next) and next.innermost() == :schedule {
      break
    }

    if may_be_whole_title and eat_whole_title(edit reader) { return true }
    if reader.eat(:elsewhere) { return word.is_capitalized or not needs_capital }
    if word.key == "," and reader.eat_qualified(:of) { continue }

    if word.key == "," or reader.is_at(:list) {
      needs_capital = true
      may_be_whole_title = false
    } else if reader.is_at(:of) {
      may_be_whole_title = true
    }

    if reader.eat(:filler) { continue }

    if word.is_capitalized or word.is_number() {
      reader.at += 1
    } else if eat_joint(edit reader) {
      needs_capital = true
    } else {
      break
    }
  }

  false
}

// It may start a longer one, such as "Canada Pension Plan Investment Board Act".
fn eat_whole_title(edit reader: Reader) -> Bool {
  if not reader.eat(:title) { return false }

  var ahead = copy reader
  while ahead.words.get(ahead.at)?.is_capitalized == true {
    if ahead.eat(:elsewhere) {
      reader.at = ahead.at
      break
    }

    ahead.at += 1
  }

  true
}

// Reads the "at" of "Species at Risk".
fn eat_joint(edit reader: Reader) -> Bool {
  var ahead = copy reader
  is_found = reader.words[reader.at - 1].is_capitalized
    and ahead.eat(:joint)
    and ahead.words.get(ahead.at)?.is_capitalized == true
  if is_found { reader.at = ahead.at }
  is_found
}
