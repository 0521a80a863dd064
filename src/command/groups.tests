// Runs the command on lines that stand for several provisions.
import server/scenarios { CommandResult, run_command, write_file }
import ../main { refused, run_on, with_bill }

test "a provision is missing if only one version's line stands for it" with scenarios {
  english = "1 One.\n2 to 4 [Repealed]\n"
  french = "1 Un.\n2 et 3 [Abrogés]\n"
  outline = """
      Provision             English                               French
      1                     1: One.                               1: Un.
      2                     2: [Repealed]                         2: [Abrogés]
      3                     2: [Repealed]                         2: [Abrogés]
    ! 4                     2: [Repealed]                         (missing)
    !     missing from the French

    4 provisions in English, 3 in French. 1 problem found.

    """
  expect run_on(english, french) == CommandResult { exit_code: 1, stdout: outline }
}

test "the provisions of one line are paired, counted and reached" with scenarios {
  english = """
    1 (1) It has
    (a) one;
    (b) to (d) [Repealed]
    (e) five.
    (2) and (3) [Repealed]
    (4) See paragraphs (1)(a) to (e).
    """
  french = """
    1 (1) Il a :
    a) un;
    b) [Abrogé]
    c) et d) [Abrogés]
    e) cinq.
    (2) à (3) [Abrogés]
    (4) Voir les alinéas (1)a) à e).
    """
  outline = """
      Provision             English                               French
      1                     1:                                    1:
       1(1)                 1: It has                             1: Il a :
        1(1)(a)             2: one;                               2: un;
        1(1)(b)             3: [Repealed]                         3: [Abrogé]
        1(1)(c)             3: [Repealed]                         4: [Abrogés]
        1(1)(d)             3: [Repealed]                         4: [Abrogés]
        1(1)(e)             4: five.                              5: cinq.
       1(2)                 5: [Repealed]                         6: [Abrogés]
       1(3)                 5: [Repealed]                         6: [Abrogés]
       1(4)                 6: See paragraphs (1)(a) to (e).      7: Voir les alinéas (1)a) à e).
           both refer to 1(1)(a), 1(1)(b), 1(1)(c), 1(1)(d), 1(1)(e)

    10 provisions in English, 10 in French. The versions agree.

    """
  expect run_on(english, french) == CommandResult { stdout: outline }
}

test "a line whose range can't be used is refused, in either version" with scenarios {
  (line, reason) = each(
    ("4 to 2 [Repealed]", "runs backward"),
    ("2 to 1002 [Repealed]", "stands for more than 1,000 provisions"),
    ("(i) to (v) [Repealed]", "could be of letters or of numerals"),
  )
  with_bill("1 (h) One.\n{line}\n", "1 Un.\n2 à 4 [Abrogés]\n", () => {
    expect run_command("en fr") == refused("en: line 2: the range {reason}")
    write_file("en", "1 One.")
    write_file("fr", "1 h) Un.\n\n{line.replace("to", "à")}")
    expect run_command("en fr") == refused("fr: line 3: the range {reason}")
  })
}
