// These tests run the real main on a simulated machine, and try its options, files and exit codes.
// Those in command/ use the same helpers, and try what it says about each kind of bill.
import server/scenarios { CommandResult, run_command, start_command, write_file }
import ./review { Row }
import ./samples

// Runs a scene in which the files "en" and "fr" hold a bill.
pub fn with_bill(english: Str, french: Str, scene: fn()) {
  scenarios.run(main, autostart: false, () => {
    write_file("en", english)
    write_file("fr", french)
    scene()
  })
}

pub fn run_on(english: Str, french: Str, options: Str = "") -> CommandResult {
  var outcome = CommandResult {}
  with_bill(english, french, () => { outcome = run_command("{options} en fr") })
  outcome
}

pub fn refused(message: Str) -> CommandResult {
  CommandResult { exit_code: 2, stderr: "billcheck: {message}\n" }
}

test "versions that agree get a plain outline" with scenarios {
  with_bill(
    "Title\n1 (1) Bees may fly wherever they like, if:\n(a) awake.",
    "1 (1) Si :\na) éveillées.",
    () => {
      outline = """
          Provision             English                               French
          1                     2:                                    1:
           1(1)                 2: Bees may fly wherever they like,…  1: Si :
            1(1)(a)             3: awake.                             2: éveillées.

        3 provisions in English, 3 in French. The versions agree.

        """
      expect run_command("en fr") == CommandResult { stdout: outline }
      expect run_command("-p en fr")
        == CommandResult { stdout: "3 provisions in English, 3 in French. The versions agree.\n" }
    },
  )
}

test "missing and ambiguous provisions are marked" with scenarios {
  letters = "a b c d e f g h i".words().map(letter => "({letter}) x\n").join("")
  with_bill("1 One\n{letters}1.1 New.", "1 Un\n{letters.replace("(i)", "(i) y\n(j)")}", () => {
    outline = """
        Provision             English                               French
      !  1(i)                 10: x                                 10: y
      !      ambiguous in the English: paragraph 1(i) or subparagraph 1(h)(i)
      !  1(j)                 (missing)                             11: x
      !      missing from the English
      ! 1.1                   11: New.                              (missing)
      !     missing from the French

      11 provisions in English, 11 in French. 3 problems found.

      """
    expect run_command("--problems en fr") == CommandResult { exit_code: 1, stdout: outline }
  })
}

const bees_in_english: Str = embed "../examples/bees.en.txt"
const bees_in_french: Str = embed "../examples/bees.fr.txt"

test "the example has two problems" with scenarios {
  with_bill(bees_in_english, bees_in_french, () => {
    outline = """
        Provision             English                               French
      !  2(2)                 16: A person described in paragraph…  16: La personne visée aux alinéas (…
             both refer to 2(1)(a), 2(1)(b), 2(1)(c), external 19
      !      references differ
      !        only the English reaches 2(1)(b.1), by "paragraphs (1)(a) to (c)"
      ! 2.1                   20: An inspector may open any hive.   (missing)
      !     missing from the French

      15 provisions in English, 14 in French. 2 problems found.

      """
    expect run_command("-p en fr") == CommandResult { exit_code: 1, stdout: outline }
  })
}

test "a bill can't send control characters to the terminal" with scenarios {
  with_bill("1 A\u{1b}[2J.", "1 B.", () => {
    expect run_command("en fr").stdout.contains("1: A\u{fffd}[2J.")
  })
}

test "a table of phrases can be replaced" with scenarios {
  with_bill("1 One.\n2 See s. 1.", "1 Un.\n2 Voir l’art. 2.", () => {
    write_file("short", "section: s. | art.")
    expect run_command("en fr").exit_code == 0
    outline = """
        Provision             English                               French
      ! 2                     2: See s. 1.                          2: Voir l’art. 2.
      !     references differ
      !       only the English reaches 1, by "s. 1"
      !       only the French reaches 2, by "art. 2"

      2 provisions in English, 2 in French. 1 problem found.

      """
    expect run_command("-p en fr --english-phrases short --french-phrases short")
      == CommandResult { exit_code: 1, stdout: outline }
    expect run_command("en fr --french-phrases en") == refused("en:1: expected a colon")
  })
}

test "input that can't be used exits with 2" with scenarios {
  with_bill("1 One.", "Rien.", () => {
    write_file("latin1", [u8('1'), ' ', 0xe9])
    expect run_command("en x") == refused("x: no such file or folder")
    expect run_command("en latin1") == refused("latin1: it isn't UTF-8 text")
    expect run_command("en fr") == refused("fr: no line starts with a label such as 1, (2) or (b)")
    expect run_command("en").exit_code == 2
    expect run_command("--help").stdout.contains("usage")
  })
}

test "a reader that goes away ends the tool with 141" with scenarios {
  with_bill("1 One.", "1 Un.", () => {
    process = start_command("en fr")
    process.close_output()
    expect process.wait_for_exit(1m) == 141
  })
}

// With no punctuation to help, only (j) settles (i).
const sound_labels = "1 (1) (a) (b) (c) (d) (e) (f) (g) (h) (i) (j) (2) 2 (a) (i) (ii) 3"

table Words | english: Str           | french: Str {
  plain     | "Text"                 | "Texte"
  single    | "See section 2"        | "Voir l’article 2"
  range     | "See sections 1 to 3"  | "Voir les articles 1 à 3"
  backward  | "See sections 3 to 1"  | "Voir les articles 3 à 1"
  absent    | "See sections 8 and 9" | "Voir les articles 8 et 9"
  relative  | "See the next section" | "Voir l’article suivant"
}

data Line { label: Text, words: Words = :plain }
type Slip = drop | repeat | swap | insert | reword(Words) | reword_preamble(Words)
type Scope = english | french | both

// The first line is the preamble, and at least one provision is always left.
fn make_slip(edit lines: List<Line>, slip: Slip, choice: Int) {
  at = 1 + choice % (lines.size - 1)
  label = copy lines[at].label
  match slip {
    :drop => if lines.size > 2 { _ = lines.remove(at) }
    :repeat => lines.insert(at, Line { label })
    :swap => lines.swap(at, max(at - 1, 1))
    :insert => {
      inserted = label.strip_suffix(")").map(stem => "{stem}.1)") else "{label}.1"
      lines.insert(at + 1, Line { label: inserted })
    }
    :reword(words) => lines[at].words = words
    :reword_preamble(words) => lines[0].words = words
  }
}

// A row as it's printed. Each version's cell is cut down to its line number, or "(missing)".
data Printed { is_marked: Bool, address: Text, cells: List<Text>, notes: List<Text> = [] }

fn read_outline(text: Str) -> List<Printed> {
  lines = text.lines()
  if lines.size == 1 { return [] }

  var printed = List<Printed>()
  for line in lines[1..lines.size - 2] {
    words = line[1..].trim()
    if words.split_text("  ").map(it => it.trim()).filter(it => not it.is_empty())
        is [address, english, french] {
      cells: List<Text> = [english.cut(':').0, french.cut(':').0]
      printed.push(Printed { is_marked: line.starts_with("!"), address, cells })
    } else {
      printed[printed.size - 1].notes.push("{line[..1]}{words}")
    }
  }

  printed
}

fn as_printed(row: Row) -> Printed {
  shared = row.shared_targets.map(it => it.written()).join(", ")
  var notes: List<Text> = if shared.is_empty() { [] } else { [" both refer to {shared}"] }
  for problem in row.problems {
    for line in outline.describe(problem).lines() { notes.push("!{line.trim()}") }
  }

  cells = [row.english?.line, row.french?.line].map(line => line.map(it => "{it}") else "(missing)")
  Printed { is_marked: row.problems.size > 0, address: row.address.written(), cells, notes }
}

test "the outline has each row and problem, and its count and exit code match" (
  slips: List<(Slip, u8, Scope)>,
) with scenarios {
  set_time_limit(120s)
  var english = [Line { label: "" }] + sound_labels.words().map(label => Line { label })
  var french = copy english
  for (slip, choice, scope) in slips.first_items(6) {
    if scope != :french { make_slip(edit english, slip, choice) }
    if scope != :english { make_slip(edit french, slip, choice) }
  }

  english_text = english.map(it => "{it.label} {it.words.english}.\n").join("")
  french_text = french.map(it => "{it.label} {it.words.french}.\n").join("")
  rows = samples.rows(english_text, french_text)
  expected = rows.map(row => as_printed(row))
  count = rows.sum(row => row.problems.size)
  if english.map(it => it.label) != french.map(it => it.label) { expect count > 0 }

  verdict = match count {
    0 => "The versions agree."
    1 => "1 problem found."
    else => "{count} problems found."
  }

  with_bill(english_text, french_text, () => {
    (full, brief) = (run_command("en fr"), run_command("--problems en fr"))
    printed = read_outline(full.stdout)
    expect printed == expected.filter(it => it.is_marked or it.address != "preamble")
    expect read_outline(brief.stdout) == expected.filter(it => it.is_marked)
    for outcome in [full, brief] {
      expect outcome.exit_code == min(count, 1) and outcome.stderr == ""
      expect outcome.stdout.lines().last()
        == "{english.size - 1} provisions in English, {french.size - 1} in French. {verdict}"
    }

    // This doesn't go by the rows: each labeled line of either file is in its column once.
    for column, size in [english.size, french.size] {
      numbers = printed.filter_map(it => it.cells[column].to_int()).filter(it => it > 1)
      expect numbers.sorted() == List.filled_by(size - 1, at => at + 2)
    }
  })
}

fn refused_as_swapped() -> CommandResult {
  refused("the files look swapped: the English comes first, and then the French")
}

test "swapped files are refused" with scenarios {
  english = "1 One.\n2 Two.\n3 Three.\n4 Section 1 applies.\n"
  french = "1 Un.\n2 Deux.\n3 Trois.\n4 L’article 2 s’applique.\n"
  with_bill(english, french, () => { expect run_command("fr en") == refused_as_swapped() })
}

// How many references each built-in table finds in a section's words.
table Sentence | words: Str                                | in_english: Int | in_french: Int {
  plain        | "Text."                                   | 0               | 0
  english      | "Section 1 applies."                      | 1               | 0
  french       | "L’article 1 s’applique."                 | 0               | 1
  list         | "See sections 1 to 3 and 9."              | 1               | 0
  external     | "Voir l’article 9 du Code."               | 0               | 1
  that         | "Voir l’article 1, malgré cet article."   | 0               | 2
  road         | "That section of road is closed."         | 0               | 0
  wrapped      | "See subsection\n(2) there."              | 1               | 0
  heading      | "Text.\nScope of this section\n(1) Text." | 1               | 0
  closing      | "Si :\na) x,\n\nvoir le présent article." | 0               | 1
  division     | "Text.\nDIVISION 1\nFees"                 | 0               | 0
  section      | "Texte\nSECTION 1\n(1) Texte."            | 0               | 0
  titled       | "Texte.\nSection 2 — Droits\n(1) Texte."  | 0               | 0
  not_heading  | "Text.\nSection 1\napplies."              | 1               | 0
}

fn bill_of(sentences: [Sentence]) -> Text {
  var text = "1 Text.\n"
  for at, sentence in sentences { text.add("{at + 2} {sentence.words}\n") }
  text
}

test "files are refused exactly when the other order has more references" (
  first: [Sentence; 3],
  second: [Sentence; 3],
) with scenarios {
  set_time_limit(120s)
  given = first.sum(it => it.in_english) + second.sum(it => it.in_french)
  exchanged = first.sum(it => it.in_french) + second.sum(it => it.in_english)
  with_bill(bill_of(first), bill_of(second), () => {
    write_file("words", phrases.english)
    write_file("mots", phrases.french)
    for (command, is_swapped) in [
      ("en fr", exchanged > given),
      ("fr en", given > exchanged),
      ("en fr --english-phrases mots --french-phrases words", given > exchanged),
    ] {
      outcome = run_command(command)
      if is_swapped {
        expect outcome == refused_as_swapped()
      } else {
        expect outcome.exit_code < 2 and outcome.stderr == ""
      }
    }
  })
}

test "Division headings don't make the files look swapped" with scenarios {
  english = """
    DIVISION 1
    1 (1) to (3) [Repealed]

    DIVISION 2
    2 Fees are due.
    """
  french = """
    SECTION 1
    1 (1) et (2) [Abrogés]

    SECTION 2
    2 Les droits sont exigibles.
    """
  with_bill(english, french, () => {
    outline = """
        Provision             English                               French
      !  1(3)                 2: [Repealed]                         (missing)
      !      missing from the French

      5 provisions in English, 4 in French. 1 problem found.

      """
    expect run_command("--problems en fr") == CommandResult { exit_code: 1, stdout: outline }
  })
}

test "\"by adding\" alone opens a quotation only once it's in the table" with scenarios {
  english = "1 The Act is amended\n(a) by adding the following:\n(g) a pilot."
  french = "1 La même loi est modifiée :\na) par adjonction de ce qui suit :\ng) le pilote."
  with_bill(english, french, () => {
    expect run_command("-p en fr").exit_code == 1
    write_file("words", "{phrases.english}amends: by adding\n")
    expect run_command("-p en fr --english-phrases words")
      == CommandResult { stdout: "3 provisions in English, 3 in French. The versions agree.\n" }
  })
}

test "a quotation for one version is read with the table that's given for that language"
    with scenarios {
  english = "1 The French version is amended by adding:\n5 Voir l’art. 3."
  french = "1 La version française est modifiée par adjonction :\n5 Voir l’art. 3."
  with_bill(english, french, () => {
    write_file("mots", "{phrases.french}section: art.\n")
    outcome = run_command("en fr --french-phrases mots")
    expect outcome.exit_code == 0 and outcome.stdout.contains("both refer to external 3")
  })
}

test "files are refused as swapped even if only a quotation for one version has references"
    with scenarios {
  quoted = each("5 Voir l’article 3.", "Exceptions à l’article 3")
  english = "1 The French version is amended by adding:\n{quoted}"
  french = "1 La version française est modifiée par adjonction :\n{quoted}"
  with_bill(english, french, () => {
    expect run_command("en fr").exit_code == 0
    expect run_command("fr en") == refused_as_swapped()
  })
}

test "tables with no phrases for Parts, joints, titles or qualifiers still load" with scenarios {
  english = "1 See item 1 of Part 1 of the schedule.\nSCHEDULE\nPART 1\n1 Tin\nPART 2\n1 Lead"
  french =
    "1 Voir l’article 1 de la partie 1 de l’annexe.\nANNEXE\nPARTIE 1\n1 Étain\nPARTIE 2\n1 Plomb"
  with_bill(english, french, () => {
    for (name, source) in [("words", phrases.english), ("mots", phrases.french)] {
      kept = source.lines()
        .filter(it => it.cut(':').0 is not ("partition" | "joint" | "title" | "qualifier"))
      write_file(name, kept.join("\n"))
    }

    outcome = run_command("en fr --english-phrases words --french-phrases mots")
    expect outcome.stdout.contains("both refer to Schedule item 1\n")
    expect outcome.exit_code == 1 and outcome.stdout.contains("Schedule item 1#2")
  })
}
