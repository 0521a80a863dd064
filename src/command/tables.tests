// Runs the command with tables of phrases other than the built-in ones.
import server/scenarios { CommandResult, run_command, write_file }
import ../main { refused, with_bill }
import ../phrases
import ../samples

test "a table of phrases can be replaced" with scenarios {
  with_bill("1 One.\n2 See s. 1.", "1 Un.\n2 Voir l’art. 2.", () => {
    write_file("short", "section: s. | art.")
    expect run_command("en fr").exit_code == 0
    outline = """
        Provision             English                               French
      ! 2                     2: See s. 1.                          2: Voir l’art. 2.
      !     references differ
      !       only the English reaches 1, by "s. 1"
      !       only the French reaches 2, by "art. 2"

      2 provisions in English, 2 in French. 1 problem found.

      """
    expect run_command("-p en fr --english-phrases short --french-phrases short")
      == CommandResult { exit_code: 1, stdout: outline }
    expect run_command("en fr --french-phrases en") == refused("en:1: expected a colon")
  })
}

test "\"by adding\" alone opens a quotation only once it's in the table" with scenarios {
  english = "1 The Act is amended\n(a) by adding the following:\n(g) a pilot."
  french = "1 La même loi est modifiée :\na) par adjonction de ce qui suit :\ng) le pilote."
  with_bill(english, french, () => {
    expect run_command("-p en fr").exit_code == 1
    write_file("words", "{phrases.english}amends: by adding\n")
    expect run_command("-p en fr --english-phrases words")
      == CommandResult { stdout: "3 provisions in English, 3 in French. The versions agree.\n" }
  })
}

test "a quotation for one version is read with the table that's given for that language"
    with scenarios {
  english = "1 The French version is amended by adding:\n5 Voir l’art. 3."
  french = "1 La version française est modifiée par adjonction :\n5 Voir l’art. 3."
  with_bill(english, french, () => {
    write_file("mots", "{phrases.french}section: art.\n")
    outcome = run_command("en fr --french-phrases mots")
    expect outcome.exit_code == 0 and outcome.stdout.contains("both refer to external 3")
  })
}

test "tables with no phrases for Parts, joints, titles or qualifiers still load" with scenarios {
  english = "1 See item 1 of Part 1 of the schedule.\nSCHEDULE\nPART 1\n1 Tin\nPART 2\n1 Lead"
  french =
    "1 Voir l’article 1 de la partie 1 de l’annexe.\nANNEXE\nPARTIE 1\n1 Étain\nPARTIE 2\n1 Plomb"
  with_bill(english, french, () => {
    for (name, source) in [("words", phrases.english), ("mots", phrases.french)] {
      write_file(name, samples.without_meanings(source, [
        "partition", "joint", "title", "qualifier",
      ]))
    }

    outcome = run_command("en fr --english-phrases words --french-phrases mots")
    expect outcome.stdout.contains("both refer to Schedule item 1\n")
    expect outcome.exit_code == 1 and outcome.stdout.contains("Schedule item 1#2")
  })
}

test "a table may have only a few meanings" with scenarios {
  english = """
    1 See s. 2.
    2 See item 1 of Part 2 of Schedule 1.
    SCHEDULE 1
    1 Lead
    """
  french = """
    1 Voir l’art. 1.
    2 Voir l’art. 1 de la partie 2 de l’annexe 1.
    ANNEXE 1
    1 Plomb
    """
  words = """
    section: s.
    item: item
    of: of
    part: part
    schedule: schedule
    annex: schedule
    """
  mots = """
    section: art.
    of: de la | de l'
    part: partie
    schedule: annexe
    annex: annexe
    """
  outline = """
      Provision             English                               French
    ! 1                     1: See s. 2.                          1: Voir l’art. 1.
    !     references differ
    !       only the English reaches 2, by "s. 2"
    !       only the French reaches 1, by "art. 1"
      2                     2: See item 1 of Part 2 of Schedule…  2: Voir l’art. 1 de la partie 2 de …
          both refer to Schedule 1 item 1
      Schedule 1            3:                                    3:
       Schedule 1 item 1    4: Lead                               4: Plomb

    4 provisions in English, 4 in French. 1 problem found.

    """
  with_bill(english, french, () => {
    write_file("words", words)
    write_file("mots", mots)
    expect run_command("--english-phrases words --french-phrases mots en fr")
      == CommandResult { exit_code: 1, stdout: outline }
  })
}
