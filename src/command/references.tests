// Runs the command on references of various wordings.
import server/scenarios { CommandResult }
import ../main { run_on }

test "a later label can replace an outer part of a reference" with scenarios {
  english = """
    1 (1) It has
    (a) one; and
    (b) two.
    (2) Two.
    (3) Three.
    (4) See paragraph (1)(a) or (2).
    """
  french = """
    1 (1) Il a :
    a) un;
    b) deux.
    (2) Deux.
    (3) Trois.
    (4) Voir l’alinéa (1)a) ou (3).
    """
  outline = """
      Provision             English                               French
    !  1(4)                 6: See paragraph (1)(a) or (2).       6: Voir l’alinéa (1)a) ou (3).
           both refer to 1(1)(a)
    !      references differ
    !        only the English reaches 1(2), by "paragraph (1)(a) or (2)"
    !        only the French reaches 1(3), by "alinéa (1)a) ou (3)"

    7 provisions in English, 7 in French. 1 problem found.

    """
  expect run_on(english, french, "--problems") == CommandResult { exit_code: 1, stdout: outline }
}

test "a list and its container go on past \"as the case may be\"" with scenarios {
  english = """
    1 (1) Fees are due.
    (2) Dues are due.
    (3) Tolls are due.
    2 Subsection 1(1) or, as the case may be, (2) applies.
    3 Section 1 or 2, as the case may be, of the Customs Act applies.
    4 Subsection 1(1) and, if applicable, (2) apply.
    """
  french = """
    1 (1) Les droits sont dus.
    (2) Les frais sont dus.
    (3) Les péages sont dus.
    2 Le paragraphe 1(1) ou, selon le cas, (3) s’applique.
    3 L’article 1 ou 2 de la Loi sur les douanes, selon le cas, s’applique.
    4 Les paragraphes 1(1) et, le cas échéant, (2) s’appliquent.
    """
  outline = """
      Provision             English                               French
      1                     1:                                    1:
       1(1)                 1: Fees are due.                      1: Les droits sont dus.
       1(2)                 2: Dues are due.                      2: Les frais sont dus.
       1(3)                 3: Tolls are due.                     3: Les péages sont dus.
    ! 2                     4: Subsection 1(1) or, as the case …  4: Le paragraphe 1(1) ou, selon le …
          both refer to 1(1)
    !     references differ
    !       only the English reaches 1(2), by "Subsection 1(1) or, as the case may be, (2)"
    !       only the French reaches 1(3), by "paragraphe 1(1) ou, selon le cas, (3)"
      3                     5: Section 1 or 2, as the case may …  5: L’article 1 ou 2 de la Loi sur l…
          both refer to external 1, external 2
      4                     6: Subsection 1(1) and, if applicab…  6: Les paragraphes 1(1) et, le cas …
          both refer to 1(1), 1(2)

    7 provisions in English, 7 in French. 1 problem found.

    """
  expect run_on(english, french) == CommandResult { exit_code: 1, stdout: outline }
}

test "a range that repeats its word differs from its two ends" with scenarios {
  english = "1 One.\n2 Two.\n3 Three.\n4 Read from section 1 to section 3.\n"
  french = "1 Un.\n2 Deux.\n3 Trois.\n4 Lire les articles 1 et 3.\n"
  outline = """
      Provision             English                               French
    ! 4                     4: Read from section 1 to section 3.  4: Lire les articles 1 et 3.
          both refer to 1, 3
    !     references differ
    !       only the English reaches 2, by "section 1 to section 3"

    4 provisions in English, 4 in French. 1 problem found.

    """
  expect run_on(english, french, "--problems") == CommandResult { exit_code: 1, stdout: outline }
}

test "a range that repeats its word needs \"from\", and not a container's \"de\"" with scenarios {
  english = """
    1 (1) One.
    (2) Two.
    (3) Three.
    (4) Read subsections (1) to (3).
    2 Two.
    3 Three.
    4 Read sections 1 to 3.
    5 Ignore the reference in section 1 to section 3.
    6 Apply subsection 1(2) in section 3.
    """
  french = """
    1 (1) Un.
    (2) Deux.
    (3) Trois.
    (4) Lire du paragraphe (1) au paragraphe (3).
    2 Deux.
    3 Trois.
    4 Lire de l’article 1 à l’article 3.
    5 Ignorer le renvoi entre les articles 1 et 3.
    6 Appliquer le paragraphe (2) de l’article 1 à l’article 3.
    """
  outline = "10 provisions in English, 10 in French. The versions agree.\n"
  expect run_on(english, french, "--problems") == CommandResult { stdout: outline }
}

test "another Act's section isn't the bill's, whatever the shape of its title" with scenarios {
  english = """
    1 Fees are due.
    2 Section 1 of the Species at Risk Act applies.
    3 Section 21 of the Protecting Canadians from Online Crime Act applies.
    4 Section 22 of the other Act applies despite section 23 of the regulations.
    5 Section 24 of the Customs Tariff applies despite section 25 of the Canada Pension Plan.
    6 Approval under section 1 of the plan is final.
    """
  french = """
    1 Les droits sont dus.
    2 L’article 1 s’applique.
    3 L’article 21 de la Loi sur la protection des Canadiens contre la cybercriminalité s’applique.
    4 L’article 22 de l’autre loi s’applique malgré l’article 23 des règlements.
    5 L’article 24 du Tarif des douanes s’applique malgré l’article 25 du Régime de pensions du Canada.
    6 L’approbation du régime visée à l’article 1 est définitive.
    """
  outline = """
      Provision             English                               French
      1                     1: Fees are due.                      1: Les droits sont dus.
    ! 2                     2: Section 1 of the Species at Risk…  2: L’article 1 s’applique.
    !     references differ
    !       only the English reaches external 1, by "Section 1 of the Species at Risk Act"
    !       only the French reaches 1, by "article 1"
      3                     3: Section 21 of the Protecting Can…  3: L’article 21 de la Loi sur la pr…
          both refer to external 21
      4                     4: Section 22 of the other Act appl…  4: L’article 22 de l’autre loi s’ap…
          both refer to external 22, external 23
      5                     5: Section 24 of the Customs Tariff…  5: L’article 24 du Tarif des douane…
          both refer to external 24, external 25
      6                     6: Approval under section 1 of the …  6: L’approbation du régime visée à …
          both refer to 1

    6 provisions in English, 6 in French. 1 problem found.

    """
  expect run_on(english, french) == CommandResult { exit_code: 1, stdout: outline }
}

test "closing words are their section's, and a wordless section is all of its subsections"
    with scenarios {
  english = """
    1 (1) Fees are due.
    (2) Tolls are due.
    2 Whoever, despite section 1,
    (a) omits a fee, or
    (b) omits a toll,

    is liable under that section.
    """
  french = """
    1 (1) Les droits sont dus.
    (2) Les péages sont dus.
    2 Est responsable, malgré les paragraphes 1(1) et (2), quiconque omet :
    a) un droit;
    b) un péage.
    """
  outline = """
      Provision             English                               French
      1                     1:                                    1:
       1(1)                 1: Fees are due.                      1: Les droits sont dus.
       1(2)                 2: Tolls are due.                     2: Les péages sont dus.
      2                     3: Whoever, despite section 1, is l…  3: Est responsable, malgré les para…
          both refer to 1
       2(a)                 4: omits a fee, or                    4: un droit;
       2(b)                 5: omits a toll,                      5: un péage.

    6 provisions in English, 6 in French. The versions agree.

    """
  expect run_on(english, french) == CommandResult { stdout: outline }
}

test "a backward range, a mention of nothing and the preamble are reported" with scenarios {
  english = """
    Whereas section 2 is needed.
    1 Sections 2 to 1 apply.
    2 The next section applies.
    """
  french = """
    Attendu que la loi est utile.
    1 Les articles 1 et 2 s’appliquent.
    2 Les droits sont dus.
    """
  outline = """
      Provision             English                               French
    ! preamble              1: Whereas section 2 is needed.       1: Attendu que la loi est utile.
    !     references differ
    !       only the English reaches 2, by "section 2"
    ! 1                     2: Sections 2 to 1 apply.             2: Les articles 1 et 2 s’appliquent.
          both refer to 2, 1
    !     the English "Sections 2 to 1" runs backward, from 2 to 1
    ! 2                     3: The next section applies.          3: Les droits sont dus.
    !     the English "next section" names no provision from here

    2 provisions in English, 2 in French. 3 problems found.

    """
  expect run_on(english, french, "--problems") == CommandResult { exit_code: 1, stdout: outline }
}
