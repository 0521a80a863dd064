// Writes lists of definitions in any order, place and width, and checks the whole outline.
import ./drafts
import ./samples

// A definition in each language.
data Entry {
  english: Text,  // A / starts a paragraph.
  french: Text,
  in_english_brackets: Text,
  in_french_brackets: Text,
  paragraphs: Text = "",
  is_marked: Bool = false,  // Each version's definition is marked as its own.
}

const entries = [
  Entry {
    english: "bee means an insect under section 1. (abeille)",
    french: "abeille Insecte visé à l’article 1. (bee)",
    in_english_brackets: "abeille",
    in_french_brackets: "bee",
  },
  Entry {
    english: "bee yard means/(a) a field, or/(b) a roof beside one in paragraph (a); (abeille de rucher)",
    french: "abeille de rucher Selon le cas :/a) champ;/b) toit voisin, sous réserve de l’alinéa a). (bee yard)",
    in_english_brackets: "abeille de rucher",
    in_french_brackets: "bee yard",
    paragraphs: "(a) (b)",
  },
  Entry {
    english: "“hive” means a box of 2 kg or more, as in that section. (ruche)",
    french: "« ruche » Boîte de 2 kg ou plus, selon cet article. (hive)",
    in_english_brackets: "ruche",
    in_french_brackets: "hive",
  },
  Entry {
    english: "Minister of Bees means the member named in section 2. It includes a deputy. (ministre)",
    french: "ministre Le membre nommé à l’article 2. Son délégué aussi. (Minister of Bees)",
    in_english_brackets: "ministre",
    in_french_brackets: "Minister of Bees",
  },
  Entry {
    english: "swarm means:/(a) a group of:/(i) drones, or/(ii) workers. (essaim)",
    french: "essaim/a) Groupe :/(i) de mâles,/(ii) d’ouvrières. (swarm)",
    in_english_brackets: "essaim",
    in_french_brackets: "swarm",
    paragraphs: "(a) (a)(i) (a)(ii)",
  },
  Entry {
    english: "2 queen colony means a colony, under this section, with two. (colonie double)",
    french: "colonie double Colonie qui, selon le présent article, en a deux. (2 queen colony)",
    in_english_brackets: "colonie double",
    in_french_brackets: "2 queen colony",
  },
  Entry {
    english: "prescribed means/(a) fixed under section 1, or/(b) like paragraph (a). (Version anglaise seulement)",
    french: "ministère Selon le cas :/a) celui de l’article 1;/b) un autre. (FRENCH VERSION ONLY)",
    in_english_brackets: "Version anglaise seulement",
    in_french_brackets: "FRENCH VERSION ONLY",
    paragraphs: "(a) (b)",
    is_marked: true,
  },
  Entry {
    english: "wax includes comb. (Version anglaise seulement)",
    french: "miel Y est assimilé le miellat. (FRENCH VERSION ONLY)",
    in_english_brackets: "Version anglaise seulement",
    in_french_brackets: "FRENCH VERSION ONLY",
    is_marked: true,
  },
]

table Place      | above: Str                            | holder: Str       | below: Str {
  section        | "1 A.\n2 Here,"                       | "2"               | "Heading\n3 C."
  subsection     | "1 (1) These apply."                  | "1(1)"            | "(2) B.\n2 C."
  quotation      | "1 (a) It is amended by adding:"      | "1(a) quoted"     | "1 Quoted.\n(b) b.\n2 B."
  quoted_section | "1 It is amended by adding:\n2 Here:" | "1 quoted 2"      | "2 B."
  item           | "1 A.\n2 B.\nSCHEDULE\n1 Here,"       | "Schedule item 1" | ""
}

type Scope = both | english | french | neither
type Width = Int where 16 <= it <= 90

// Which versions have a definition, and where each sorts it.
data Choice { scope: Scope, english_place: u8, french_place: u8 }

fn write(choices: [Choice], place: Place, width: Int, is_french: Bool) -> Text {
  own: Scope = if is_french { :french } else { :english }
  order = List
    .filled_by(choices.size, at => at)
    .filter(at => choices[at].scope == :both or choices[at].scope == own)
    .sorted_by(at => if is_french { choices[at].french_place } else { choices[at].english_place })

  var text = "{place.above}\n"
  for at in order {
    words = if is_french { entries[at].french } else { entries[at].english }
    if width % 2 == 0 { text.add("\n") }
    for line in words.split('/') { text.add(drafts.wrapped("", line, 0, width)) }
  }

  text.add(place.below)
  if is_french { samples.translated(text) } else { text }
}

test "in any order, each definition has one row, and is missing exactly when a version needs and lacks it" (
  choices: [Choice; 8],
  place: Place,
  widths: (Width, Width),
  has_all: Bool,
) {
  set_time_limit(120s)
  chosen = choices.map(it => if has_all { Choice { ..it, scope: :both } } else { it })
  var expected = List<Text>(), missing = List<Text>()
  for at, it in chosen {
    if it.scope == :neither { continue }

    entry = entries[at]
    name = if it.scope == :english { entry.in_english_brackets } else { entry.in_french_brackets }
    var names: List<Text> = [name]
    if entry.is_marked and it.scope == :both { names.push(entry.in_english_brackets) }
    for term in names {
      for inner in [""] + entry.paragraphs.words().list() {
        address = "{place.holder} \"{term}\"{inner}"
        expected.push(address)
        if entry.is_marked { continue }
        if it.scope == :english { missing.push("{address}: missing from the French") }
        if it.scope == :french { missing.push("{address}: missing from the English") }
      }
    }
  }

  (english, french) = (write(chosen, place, widths.0, false), write(chosen, place, widths.1, true))
  found = samples.rows(english, french).map(it => it.address.written()).filter(it => it.has('"'))

  // Two with the same mark have the same name, so the later one is numbered.
  expect Set.of(found).size == found.size
  unnumbered =
    found.map(it => it.replace("ONLY\"#2", "ONLY\"").replace("seulement\"#2", "seulement\""))
  expect unnumbered.sorted() == expected.sorted()
  expect samples.problems(english, french).sorted() == missing.sorted()
}
