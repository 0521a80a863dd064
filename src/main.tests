// These tests run the real main on a simulated machine, and try its options, files and exit codes.
// Those in command/ use the same helpers, and try what it says about each kind of bill.
import server/scenarios { CommandResult, run_command, start_command, write_file }

// Runs a scene in which the files "en" and "fr" hold a bill.
pub fn with_bill(english: Str, french: Str, scene: fn()) {
  scenarios.run(main, autostart: false, () => {
    write_file("en", english)
    write_file("fr", french)
    scene()
  })
}

pub fn run_on(english: Str, french: Str, options: Str = "") -> CommandResult {
  var outcome = CommandResult {}
  with_bill(english, french, () => { outcome = run_command("{options} en fr") })
  outcome
}

pub fn refused(message: Str) -> CommandResult {
  CommandResult { exit_code: 2, stderr: "billcheck: {message}\n" }
}

const bees_in_english: Str = embed "../examples/bees.en.txt"
const bees_in_french: Str = embed "../examples/bees.fr.txt"

test "the example has two problems" with scenarios {
  with_bill(bees_in_english, bees_in_french, () => {
    outline = """
        Provision             English                               French
      !  2(2)                 16: A person described in paragraph…  16: La personne visée aux alinéas (…
             both refer to 2(1)(a), 2(1)(b), 2(1)(c), external 19
      !      references differ
      !        only the English reaches 2(1)(b.1), by "paragraphs (1)(a) to (c)"
      ! 2.1                   20: An inspector may open any hive.   (missing)
      !     missing from the French

      15 provisions in English, 14 in French. 2 problems found.

      """
    expect run_command("-p en fr") == CommandResult { exit_code: 1, stdout: outline }
  })
}

test "a bill can't send control characters to the terminal" with scenarios {
  with_bill("1 A\u{1b}[2J.", "1 B.", () => {
    expect run_command("en fr").stdout.contains("1: A\u{fffd}[2J.")
  })
}

test "input that can't be used exits with 2" with scenarios {
  with_bill("1 One.", "Rien.", () => {
    write_file("latin1", [u8('1'), ' ', 0xe9])
    expect run_command("en x") == refused("x: no such file or folder")
    expect run_command("en latin1") == refused("latin1: it isn't UTF-8 text")
    expect run_command("en fr") == refused("fr: no line starts with a label such as 1, (2) or (b)")
    expect run_command("en").exit_code == 2
    expect run_command("--help").stdout.contains("usage")
  })
}

test "a file with no labels is refused" with scenarios {
  expect run_on("1 Fees are due.\n", "Les droits sont dus.\n")
    == refused("fr: no line starts with a label such as 1, (2) or (b)")
}

test "a reader that goes away ends the tool with 141" with scenarios {
  with_bill("1 One.", "1 Un.", () => {
    process = start_command("en fr")
    process.close_output()
    expect process.wait_for_exit(1m) == 141
  })
}
