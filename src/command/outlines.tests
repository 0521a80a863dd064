// Runs the command on bills with faults in their labels, and reads the outline that it prints.
import server/scenarios { CommandResult, run_command }
import ../main { run_on, with_bill }
import ../outline
import ../review { Row }
import ../samples

test "versions that agree get a plain outline" with scenarios {
  with_bill(
    "Title\n1 (1) Bees may fly wherever they like, if:\n(a) awake.",
    "1 (1) Si :\na) éveillées.",
    () => {
      outline = """
          Provision             English                               French
          1                     2:                                    1:
           1(1)                 2: Bees may fly wherever they like,…  1: Si :
            1(1)(a)             3: awake.                             2: éveillées.

        3 provisions in English, 3 in French. The versions agree.

        """
      expect run_command("en fr") == CommandResult { stdout: outline }
      expect run_command("-p en fr")
        == CommandResult { stdout: "3 provisions in English, 3 in French. The versions agree.\n" }
    },
  )
}

test "missing and ambiguous provisions are marked" with scenarios {
  letters = "a b c d e f g h i".words().map(letter => "({letter}) x\n").join("")
  with_bill("1 One\n{letters}1.1 New.", "1 Un\n{letters.replace("(i)", "(i) y\n(j)")}", () => {
    outline = """
        Provision             English                               French
      !  1(i)                 10: x                                 10: y
      !      ambiguous in the English: paragraph 1(i) or subparagraph 1(h)(i)
      !  1(j)                 (missing)                             11: x
      !      missing from the English
      ! 1.1                   11: New.                              (missing)
      !     missing from the French

      11 provisions in English, 11 in French. 3 problems found.

      """
    expect run_command("--problems en fr") == CommandResult { exit_code: 1, stdout: outline }
  })
}

test "an ambiguous label is shown as the other version has it" with scenarios {
  english = """
    1 Fees are due for
    (a) bees
    (b) bees
    (c) bees
    (d) bees
    (e) bees
    (f) bees
    (g) bees
    (h) bees
    (i) hives.
    2 Tolls are due.
    """
  french = """
    1 Les droits visent :
    a) les abeilles;
    b) les abeilles;
    c) les abeilles;
    d) les abeilles;
    e) les abeilles;
    f) les abeilles;
    g) les abeilles;
    h) les abeilles :
    (i) des ruches.
    2 Les péages sont dus.
    """
  outline = """
      Provision             English                               French
    !   1(h)(i)             10: hives.                            10: des ruches.
    !       ambiguous in the English: subparagraph 1(h)(i) or paragraph 1(i)

    11 provisions in English, 11 in French. 1 problem found.

    """
  expect run_on(english, french, "--problems") == CommandResult { exit_code: 1, stdout: outline }
}

test "labels that are out of order or repeated are marked" with scenarios {
  english = """
    1 Fees are due for
    (a) bees;
    (b) hives; and
    (c) wax.
    2 Tolls are due.
    """
  french = """
    1 Les droits visent :
    a) les abeilles;
    c) la cire;
    b) les ruches.
    2 Les péages sont dus.
    2 Les frais sont dus.
    """
  outline = """
      Provision             English                               French
    !  1(b)                 3: hives; and                         4: les ruches.
    !      out of sequence in the French: it comes after (c)
    !  1(c)                 4: wax.                               3: la cire;
    !      comes after 1(b) in the English, but before it in the French
    ! 2#2                   (missing)                             6: Les frais sont dus.
    !     missing from the English
    !     the French has used this label already

    5 provisions in English, 6 in French. 4 problems found.

    """
  expect run_on(english, french, "--problems") == CommandResult { exit_code: 1, stdout: outline }
}

// With no punctuation to help, only (j) settles (i).
const sound_labels = "1 (1) (a) (b) (c) (d) (e) (f) (g) (h) (i) (j) (2) 2 (a) (i) (ii) 3"

table Words | english: Str           | french: Str {
  plain     | "Text"                 | "Texte"
  single    | "See section 2"        | "Voir l’article 2"
  range     | "See sections 1 to 3"  | "Voir les articles 1 à 3"
  backward  | "See sections 3 to 1"  | "Voir les articles 3 à 1"
  absent    | "See sections 8 and 9" | "Voir les articles 8 et 9"
  relative  | "See the next section" | "Voir l’article suivant"
}

data Line { label: Text, words: Words = :plain }
type Slip = drop | repeat | swap | insert | reword(Words) | reword_preamble(Words)
type Scope = english | french | both

// The first line is the preamble, and at least one provision is always left.
fn make_slip(edit lines: List<Line>, slip: Slip, choice: Int) {
  at = 1 + choice % (lines.size - 1)
  label = copy lines[at].label
  match slip {
    :drop => if lines.size > 2 { _ = lines.remove(at) }
    :repeat => lines.insert(at, Line { label })
    :swap => lines.swap(at, max(at - 1, 1))
    :insert => {
      inserted = label.strip_suffix(")").map(stem => "{stem}.1)") else "{label}.1"
      lines.insert(at + 1, Line { label: inserted })
    }
    :reword(words) => lines[at].words = words
    :reword_preamble(words) => lines[0].words = words
  }
}

// A row as it's printed. Each version's cell is cut down to its line number, or "(missing)".
data Printed { is_marked: Bool, address: Text, cells: List<Text>, notes: List<Text> = [] }

fn read_outline(text: Str) -> List<Printed> {
  lines = text.lines()
  if lines.size == 1 { return [] }

  var printed = List<Printed>()
  for line in lines[1..lines.size - 2] {
    words = line[1..].trim()
    if words.split_text("  ").map(it => it.trim()).filter(it => not it.is_empty())
        is [address, english, french] {
      cells: List<Text> = [english.cut(':').0, french.cut(':').0]
      printed.push(Printed { is_marked: line.starts_with("!"), address, cells })
    } else {
      printed[printed.size - 1].notes.push("{line[..1]}{words}")
    }
  }

  printed
}

fn as_printed(row: Row) -> Printed {
  shared = row.shared_targets.map(it => it.written()).join(", ")
  var notes: List<Text> = if shared.is_empty() { [] } else { [" both refer to {shared}"] }
  for problem in row.problems {
    for line in outline.describe(problem).lines() { notes.push("!{line.trim()}") }
  }

  cells = [row.english?.line, row.french?.line].map(line => line.map(it => "{it}") else "(missing)")
  Printed { is_marked: row.problems.size > 0, address: row.address.written(), cells, notes }
}

test "the outline has each row and problem, and its count and exit code match" (
  slips: List<(Slip, u8, Scope)>,
) with scenarios {
  set_time_limit(120s)
  var english = [Line { label: "" }] + sound_labels.words().map(label => Line { label })
  var french = copy english
  for (slip, choice, scope) in slips.first_items(6) {
    if scope != :french { make_slip(edit english, slip, choice) }
    if scope != :english { make_slip(edit french, slip, choice) }
  }

  english_text = english.map(it => "{it.label} {it.words.english}.\n").join("")
  french_text = french.map(it => "{it.label} {it.words.french}.\n").join("")
  rows = samples.rows(english_text, french_text)
  expected = rows.map(row => as_printed(row))
  count = rows.sum(row => row.problems.size)
  if english.map(it => it.label) != french.map(it => it.label) { expect count > 0 }

  verdict = match count {
    0 => "The versions agree."
    1 => "1 problem found."
    else => "{count} problems found."
  }

  with_bill(english_text, french_text, () => {
    (full, brief) = (run_command("en fr"), run_command("--problems en fr"))
    printed = read_outline(full.stdout)
    expect printed == expected.filter(it => it.is_marked or it.address != "preamble")
    expect read_outline(brief.stdout) == expected.filter(it => it.is_marked)
    for outcome in [full, brief] {
      expect outcome.exit_code == min(count, 1) and outcome.stderr == ""
      expect outcome.stdout.lines().last()
        == "{english.size - 1} provisions in English, {french.size - 1} in French. {verdict}"
    }

    // This doesn't go by the rows: each labeled line of either file is in its column once.
    for column, size in [english.size, french.size] {
      numbers = printed.filter_map(it => it.cells[column].to_int()).filter(it => it > 1)
      expect numbers.sorted() == List.filled_by(size - 1, at => at + 2)
    }
  })
}
