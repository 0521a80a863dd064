// These tests run the real main on a simulated machine.
import server/scenarios { CommandResult, run_command, start_command, write_file }

fn with_bill(english: Str, french: Str, scene: fn()) {
  scenarios.run(main, autostart: false, () => {
    write_file("en", english)
    write_file("fr", french)
    scene()
  })
}

test "versions that agree get a plain outline" with scenarios {
  with_bill(
    "Title\n1 (1) Bees may fly wherever they like, if:\n(a) awake.",
    "1 (1) Si :\na) éveillées.",
    () => {
      outline = """
          Provision             English                               French
          1                     2:                                    1:
           1(1)                 2: Bees may fly wherever they like,…  1: Si :
            1(1)(a)             3: awake.                             2: éveillées.

        3 provisions in English, 3 in French. The versions agree.

        """
      expect run_command("en fr") == CommandResult { stdout: outline }
      expect run_command("-p en fr")
        == CommandResult { stdout: "3 provisions in English, 3 in French. The versions agree.\n" }
    },
  )
}

test "missing and ambiguous provisions are marked" with scenarios {
  letters = "a b c d e f g h i".words().map(letter => "({letter}) x\n").join("")
  with_bill("1 One\n{letters}1.1 New.", "1 Un\n{letters.replace("(i)", "(i) y\n(j)")}", () => {
    outline = """
        Provision             English                               French
      !  1(i)                 10: x                                 10: y
      !      ambiguous in the English: paragraph 1(i) or subparagraph 1(h)(i)
      !  1(j)                 (missing)                             11: x
      !      missing from the English
      ! 1.1                   11: New.                              (missing)
      !     missing from the French

      11 provisions in English, 11 in French. 3 problems found.

      """
    expect run_command("--problems en fr") == CommandResult { exit_code: 1, stdout: outline }
  })
}

const bees_in_english: Str = embed "../examples/bees.en.txt"
const bees_in_french: Str = embed "../examples/bees.fr.txt"

test "the example has two problems" with scenarios {
  with_bill(bees_in_english, bees_in_french, () => {
    outline = """
        Provision             English                               French
      !  2(2)                 16: A person described in paragraph…  16: La personne visée aux alinéas (…
             both refer to 2(1)(a), 2(1)(b), 2(1)(c), external 19
      !      references differ
      !        only the English reaches 2(1)(b.1), by "paragraphs (1)(a) to (c)"
      ! 2.1                   20: An inspector may open any hive.   (missing)
      !     missing from the French

      15 provisions in English, 14 in French. 2 problems found.

      """
    expect run_command("-p en fr") == CommandResult { exit_code: 1, stdout: outline }
  })
}

test "a bill can't send control characters to the terminal" with scenarios {
  with_bill("1 A\u{1b}[2J.", "1 B.", () => {
    expect run_command("en fr").stdout.contains("1: A\u{fffd}[2J.")
  })
}

test "a table of phrases can be replaced" with scenarios {
  with_bill("1 One.\n2 See s. 1.", "1 Un.\n2 Voir l’art. 2.", () => {
    write_file("short", "section: s. | art.")
    expect run_command("en fr").exit_code == 0
    outline = """
        Provision             English                               French
      ! 2                     2: See s. 1.                          2: Voir l’art. 2.
      !     references differ
      !       only the English reaches 1, by "s. 1"
      !       only the French reaches 2, by "art. 2"

      2 provisions in English, 2 in French. 1 problem found.

      """
    expect run_command("-p en fr --english-phrases short --french-phrases short")
      == CommandResult { exit_code: 1, stdout: outline }
    expect run_command("en fr --french-phrases en") == refused("en:1: expected a colon")
  })
}

fn refused(message: Str) -> CommandResult {
  CommandResult { exit_code: 2, stderr: "billcheck: {message}\n" }
}

test "input that can't be used exits with 2" with scenarios {
  with_bill("1 One.", "Rien.", () => {
    write_file("latin1", [u8('1'), ' ', 0xe9])
    expect run_command("en x") == refused("x: no such file or folder")
    expect run_command("en latin1") == refused("latin1: it isn't UTF-8 text")
    expect run_command("en fr") == refused("fr: no line starts with a label such as 1, (2) or (b)")
    expect run_command("en").exit_code == 2
    expect run_command("--help").stdout.contains("usage")
  })
}

test "a reader that goes away ends the tool with 141" with scenarios {
  with_bill("1 One.", "1 Un.", () => {
    process = start_command("en fr")
    process.close_output()
    expect process.wait_for_exit(1m) == 141
  })
}
