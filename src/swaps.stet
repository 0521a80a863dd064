// Checks that the file that's given as the English isn't the French, and the reverse.
import ./bills { Bill }
import ./layout { Layout }
import ./mentions
import ./phrases { Language, Table, Tables }
import ./review { Side }

// `exchanged` is the same two files, each divided as if it were in the other's language.
pub fn looks_swapped(given: (Side, Side), exchanged: Bill, tables: Tables) -> Bool {
  found = count_references(given)

  // Each reference is a mention, and counting those spares nearly every bill a second nesting.
  at_most = most_references(exchanged.english, tables, :english)
    + most_references(exchanged.french, tables, :french)
  at_most > found and count_references(exchanged.sides(tables)) > found
}

// Otherwise there would be no order in which to give the files.
pub proof fn is_never_swapped_both_ways(one: Bill, other: Bill, tables: Tables) {
  claim not (looks_swapped(one.sides(tables), other, tables)
    and looks_swapped(other.sides(tables), one, tables))
}

fn count_references(sides: (Side, Side)) -> Int { count_in(sides.0) + count_in(sides.1) }

// The English heading "DIVISION 1" reads as a French reference, and "SECTION 1" as an English one.
fn count_in(side: Side) -> Int {
  side.references.sum(it => it.size) - side.version.numbered_headings
}

// A quotation for one version may be read with either table.
fn most_references(source: Layout, tables: Tables, own: Language) -> Int {
  Language.all
    .filter(language => language == own or source.quotes_in(language))
    .sum(language => count_mentions(source, tables.of(language)))
}

fn count_mentions(source: Layout, table: Table) -> Int {
  mentions.find(source.preamble, table).size + source.passages.sum(passage => {
    mentions.find(passage.heading.text, table).size
      + mentions.find(passage.text, table).size
      + passage.closings.sum(closing => mentions.find(closing.text, table).size)
  })
}
