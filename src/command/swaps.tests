// Runs the command on files that may be in the wrong order.
import server/scenarios { CommandResult, run_command, write_file }
import ../main { refused, run_on, with_bill }
import ../phrases

fn refused_as_swapped() -> CommandResult {
  refused("the files look swapped: the English comes first, and then the French")
}

test "swapped files are refused" with scenarios {
  english = "1 One.\n2 Two.\n3 Three.\n4 Section 1 applies.\n"
  french = "1 Un.\n2 Deux.\n3 Trois.\n4 L’article 2 s’applique.\n"
  with_bill(english, french, () => { expect run_command("fr en") == refused_as_swapped() })
}

// How many references each built-in table finds in a section's words.
table Sentence | words: Str                                | in_english: Int | in_french: Int {
  plain        | "Text."                                   | 0               | 0
  english      | "Section 1 applies."                      | 1               | 0
  french       | "L’article 1 s’applique."                 | 0               | 1
  list         | "See sections 1 to 3 and 9."              | 1               | 0
  external     | "Voir l’article 9 du Code."               | 0               | 1
  that         | "Voir l’article 1, malgré cet article."   | 0               | 2
  road         | "That section of road is closed."         | 0               | 0
  wrapped      | "See subsection\n(2) there."              | 1               | 0
  heading      | "Text.\nScope of this section\n(1) Text." | 1               | 0
  closing      | "Si :\na) x,\n\nvoir le présent article." | 0               | 1
  division     | "Text.\nDIVISION 1\nFees"                 | 0               | 0
  section      | "Texte\nSECTION 1\n(1) Texte."            | 0               | 0
  titled       | "Texte.\nSection 2 — Droits\n(1) Texte."  | 0               | 0
  not_heading  | "Text.\nSection 1\napplies."              | 1               | 0
}

fn bill_of(sentences: [Sentence]) -> Text {
  var text = "1 Text.\n"
  for at, sentence in sentences { text.add("{at + 2} {sentence.words}\n") }
  text
}

test "files are refused exactly when the other order has more references" (
  first: [Sentence; 3],
  second: [Sentence; 3],
) with scenarios {
  set_time_limit(120s)
  given = first.sum(it => it.in_english) + second.sum(it => it.in_french)
  exchanged = first.sum(it => it.in_french) + second.sum(it => it.in_english)
  with_bill(bill_of(first), bill_of(second), () => {
    write_file("words", phrases.english)
    write_file("mots", phrases.french)
    for (command, is_swapped) in [
      ("en fr", exchanged > given),
      ("fr en", given > exchanged),
      ("en fr --english-phrases mots --french-phrases words", given > exchanged),
    ] {
      outcome = run_command(command)
      if is_swapped {
        expect outcome == refused_as_swapped()
      } else {
        expect outcome.exit_code < 2 and outcome.stderr == ""
      }
    }
  })
}

test "Division headings don't make the files look swapped" with scenarios {
  english = """
    DIVISION 1
    1 (1) to (3) [Repealed]

    DIVISION 2
    2 Fees are due.
    """
  french = """
    SECTION 1
    1 (1) et (2) [Abrogés]

    SECTION 2
    2 Les droits sont exigibles.
    """
  outline = """
      Provision             English                               French
    !  1(3)                 2: [Repealed]                         (missing)
    !      missing from the French

    5 provisions in English, 4 in French. 1 problem found.

    """
  expect run_on(english, french, "--problems") == CommandResult { exit_code: 1, stdout: outline }
}

test "files are refused as swapped even if only a quotation for one version has references"
    with scenarios {
  quoted = each("5 Voir l’article 3.", "Exceptions à l’article 3")
  english = "1 The French version is amended by adding:\n{quoted}"
  french = "1 La version française est modifiée par adjonction :\n{quoted}"
  with_bill(english, french, () => {
    expect run_command("en fr").exit_code == 0
    expect run_command("fr en") == refused_as_swapped()
  })
}
