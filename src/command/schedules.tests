// Runs the command on bills that have schedules.
import server/scenarios { CommandResult }
import ../main { run_on }

test "schedules and their items are paired, counted and reached" with scenarios {
  english = """
    1 Schedules 1 and 2 list the zones.
    2 Item 2 of Schedule 1 ends in 2030.

    SCHEDULE 1
    (Section 1)

    1 Ottawa
    2 Montreal

    SCHEDULE 2
    (Section 1)

    1 Any place named under section 2.
    """
  french = """
    1 Les annexes 1 et 2 énumèrent les zones.
    2 L’article 2 de l’annexe 1 expire en 2030.

    ANNEXE 1
    (article 1)

    1 Ottawa
    2 Montréal

    ANNEXE 2
    (article 1)

    1 Tout lieu visé à l’article 2.
    """
  outline = """
      Provision             English                               French
      1                     1: Schedules 1 and 2 list the zones.  1: Les annexes 1 et 2 énumèrent les…
          both refer to Schedule 1, Schedule 2
      2                     2: Item 2 of Schedule 1 ends in 203…  2: L’article 2 de l’annexe 1 expire…
          both refer to Schedule 1 item 2
      Schedule 1            4: (Section 1)                        4: (article 1)
          both refer to 1
       Schedule 1 item 1    7: Ottawa                             7: Ottawa
       Schedule 1 item 2    8: Montreal                           8: Montréal
      Schedule 2            10: (Section 1)                       10: (article 1)
          both refer to 1
       Schedule 2 item 1    13: Any place named under section 2.  13: Tout lieu visé à l’article 2.
           both refer to 2

    7 provisions in English, 7 in French. The versions agree.

    """
  expect run_on(english, french) == CommandResult { stdout: outline }
}

test "a range of items takes in an inserted one, and another Act's schedule is external"
    with scenarios {
  english = """
    1 Items 1 to 2 of the schedule are zones.
    2 Schedule 1 to the Customs Act applies.

    SCHEDULE

    1 Ottawa
    1.1 Halifax
    2 Montreal
    """
  french = """
    1 Les articles 1 et 2 de l’annexe sont des zones.
    2 L’annexe 1 de la Loi sur les douanes s’applique.

    ANNEXE

    1 Ottawa
    1.1 Halifax
    2 Montréal
    """
  outline = """
      Provision             English                               French
    ! 1                     1: Items 1 to 2 of the schedule are…  1: Les articles 1 et 2 de l’annexe …
          both refer to Schedule item 1, Schedule item 2
    !     references differ
    !       only the English reaches Schedule item 1.1, by "Items 1 to 2 of the schedule"

    6 provisions in English, 6 in French. 1 problem found.

    """
  expect run_on(english, french, "--problems") == CommandResult { exit_code: 1, stdout: outline }
}

test "a missing item is reported if its words start with a digit or a bracket" with scenarios {
  english = """
    1 Fees are due.
    SCHEDULE
    1 Benzene worth $2,000
    2 1,4-Dioxane
    3 (4-Chlorophenyl)methanone
    4 Toluene
    """
  french = """
    1 Les droits sont dus.
    ANNEXE
    1 Benzène valant
    2 000 $
    4 Toluène
    """
  outline = """
      Provision             English                               French
      1                     1: Fees are due.                      1: Les droits sont dus.
      Schedule              2:                                    2:
       Schedule item 1      3: Benzene worth $2,000               3: Benzène valant 2 000 $
    !  Schedule item 2      4: 1,4-Dioxane                        (missing)
    !      missing from the French
    !  Schedule item 3      5: (4-Chlorophenyl)methanone          (missing)
    !      missing from the French
       Schedule item 4      6: Toluene                            5: Toluène

    6 provisions in English, 4 in French. 2 problems found.

    """
  expect run_on(english, french) == CommandResult { exit_code: 1, stdout: outline }
}

test "an item that's missing from a schedule's second Part is reported" with scenarios {
  english = """
    1 Fees are due.
    SCHEDULE
    PART 1
    1 Benzene
    2 Toluene
    PART 2
    1 Lead
    """
  french = """
    1 Les droits sont dus.
    ANNEXE
    PARTIE 1
    1 Benzène
    2 Toluène
    PARTIE 2
    """
  outline = """
      Provision             English                               French
    !  Schedule Part 2 item 1  7: Lead                               (missing)
    !      missing from the French

    5 provisions in English, 4 in French. 1 problem found.

    """
  expect run_on(english, french, "--problems") == CommandResult { exit_code: 1, stdout: outline }
}

test "a reference reaches the item in the Part that it names, and is broken if it names none"
    with scenarios {
  english = """
    1 Item 1 of Part 2 of the schedule applies.
    2 Item 2 of the schedule applies.
    3 Item 2 of Part 2 of the schedule applies.

    SCHEDULE

    PART 1

    1 Benzene

    2 Toluene

    PART 2

    1 Lead

    2 Tin
    """
  french = """
    1 L’article 1 de la partie 1 de l’annexe s’applique.
    2 L’article 2 de l’annexe s’applique.
    3 L’article 2 de la partie 2 de l’annexe s’applique.

    ANNEXE

    PARTIE 1

    1 Benzène

    2 Toluène

    PARTIE 2

    1 Plomb

    2 Étain
    """
  outline = """
      Provision             English                               French
    ! 1                     1: Item 1 of Part 2 of the schedule…  1: L’article 1 de la partie 1 de l’…
    !     references differ
    !       only the English reaches Schedule Part 2 item 1, by "Item 1 of Part 2 of the schedule"
    !       only the French reaches Schedule Part 1 item 1, by "article 1 de la partie 1 de l’annexe"
    ! 2                     2: Item 2 of the schedule applies.    2: L’article 2 de l’annexe s’appliq…
          both refer to Schedule item 2
    !     the English "Item 2 of the schedule" names Schedule item 2, which that version doesn't have
    !     the French "article 2 de l’annexe" names Schedule item 2, which that version doesn't have

    8 provisions in English, 8 in French. 3 problems found.

    """
  expect run_on(english, french, "--problems") == CommandResult { exit_code: 1, stdout: outline }
}

test "II is 2 in the number of a schedule or a Part" with scenarios {
  english = """
    1 Item 1 of Part 2 of Schedule 1 applies.
    2 Item 2 of Part II of Schedule II applies.
    SCHEDULE I
    PART I
    1 Lead
    PART II
    1 Tin
    SCHEDULE II
    PART I
    1 Neon
    PART II
    2 Argon
    """
  french = """
    1 L’article 1 de la partie II de l’annexe I s’applique.
    2 L’article 2 de l’annexe 2 s’applique.
    ANNEXE 1
    PARTIE 1
    1 Plomb
    PARTIE 2
    1 Étain
    ANNEXE 2
    PARTIE 1
    1 Néon
    PARTIE 2
    2 Argon
    """
  outline = """
      Provision             English                               French
      1                     1: Item 1 of Part 2 of Schedule 1 a…  1: L’article 1 de la partie II de l…
          both refer to Schedule I Part II item 1
      2                     2: Item 2 of Part II of Schedule II…  2: L’article 2 de l’annexe 2 s’appl…
          both refer to Schedule II item 2
      Schedule I            3: PART I                             3: PARTIE 1
       Schedule I Part I item 1  5: Lead                               5: Plomb
       Schedule I Part II item 1  7: Tin                                7: Étain
      Schedule II           8: PART I                             8: PARTIE 1
       Schedule II item 1   10: Neon PART II                      10: Néon PARTIE 2
       Schedule II item 2   12: Argon                             12: Argon

    8 provisions in English, 8 in French. The versions agree.

    """
  expect run_on(english, french) == CommandResult { stdout: outline }
}
