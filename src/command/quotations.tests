// Runs the command on bills that amend other Acts.
import server/scenarios { CommandResult }
import ../main { run_on }

test "quoted provisions are paired, counted and reached" with scenarios {
  english = """
    1 Subsection 4(2) of the Aeronautics Act is replaced by the following:
    (2) Subject to subsection (1), fees are due.
    2 The Act is amended by adding the following after section 12:
    12.1 (1) Section 1 applies to drones.
    (2) Subsection (1) ends in 2030.
    3 Sections 1 and 2 apply at once.
    """
  french = """
    1 Le paragraphe 4(2) de la Loi sur l’aéronautique est remplacé par ce qui suit :
    (2) Sous réserve du paragraphe (1), les droits sont exigibles.
    2 La même loi est modifiée par adjonction, après l’article 12, de ce qui suit :
    12.1 (1) L’article 1 vise les drones.
    (2) Le paragraphe (1) expire en 2030.
    3 Les articles 1 et 2 s’appliquent sans délai.
    """
  outline = """
      Provision             English                               French
      1                     1: Subsection 4(2) of the Aeronauti…  1: Le paragraphe 4(2) de la Loi sur…
          both refer to external 4(2)
       1 quoted (2)         2: Subject to subsection (1), fees …  2: Sous réserve du paragraphe (1), …
           both refer to external (1)
      2                     3: The Act is amended by adding the…  3: La même loi est modifiée par adj…
          both refer to external 12
       2 quoted 12.1        4:                                    4:
        2 quoted 12.1(1)    4: Section 1 applies to drones.       4: L’article 1 vise les drones.
            both refer to external 1
        2 quoted 12.1(2)    5: Subsection (1) ends in 2030.       5: Le paragraphe (1) expire en 2030.
            both refer to 2 quoted 12.1(1)
      3                     6: Sections 1 and 2 apply at once.    6: Les articles 1 et 2 s’appliquent…
          both refer to 1, 2

    7 provisions in English, 7 in French. The versions agree.

    """
  expect run_on(english, french) == CommandResult { stdout: outline }
}

test "a quotation's missing paragraph is reported, and so are its definitions' references"
    with scenarios {
  english = """
    1 (1) Subsection 9(2) of the Aeronautics Act is replaced by the following:
    (2) A pilot must
    (a) register;
    (b) train; and
    (c) carry insurance.
    (2) Subsection 9(5) of the Act is amended by adding the following in alphabetical order:

    drone means a pilotless aircraft. (drone)

    licence means a licence under section 7. (brevet)

    2 Subsection 1(2) applies at once.
    """
  french = """
    1 (1) Le paragraphe 9(2) de la Loi sur l’aéronautique est remplacé par ce qui suit :
    (2) Le pilote doit :
    a) s’inscrire;
    b) se former.
    (2) Le paragraphe 9(5) de la même loi est modifié par adjonction, selon l’ordre alphabétique, de ce qui suit :

    brevet Brevet délivré en vertu de l’article 8. (licence)

    drone Aéronef sans pilote. (drone)

    2 Le paragraphe 1(2) s’applique sans délai.
    """
  outline = """
      Provision             English                               French
    !    1(1) quoted (2)(c)  5: carry insurance.                   (missing)
    !        missing from the French
    !   1(2) quoted "licence"  10: licence means a licence under s…  7: brevet Brevet délivré en vertu d…
    !       references differ
    !         only the English reaches external 7, by "section 7"
    !         only the French reaches external 8, by "article 8"

    10 provisions in English, 9 in French. 2 problems found.

    """
  expect run_on(english, french, "--problems") == CommandResult { exit_code: 1, stdout: outline }
}

test "a quoted decimal that one version lacks doesn't unpair the next" with scenarios {
  english = """
    1 (1) Section 5 of the Act is amended by adding the following after subsection (1):
    (1.1) Fees are due.
    (1.2) Tolls are due.
    (2) Subsection 5(4) of the Act is repealed.
    """
  french = """
    1 (1) L’article 5 de la même loi est modifié par adjonction, après le paragraphe (1), de ce qui suit :
    (1.2) Les péages sont dus.
    (2) Le paragraphe 5(4) de la même loi est abrogé.
    """
  outline = """
      Provision             English                               French
      1                     1:                                    1:
       1(1)                 1: Section 5 of the Act is amended …  1: L’article 5 de la même loi est m…
           both refer to external 5, external (1)
    !   1(1) quoted (1.1)   2: Fees are due.                      (missing)
    !       missing from the French
        1(1) quoted (1.2)   3: Tolls are due.                     2: Les péages sont dus.
       1(2)                 4: Subsection 5(4) of the Act is re…  3: Le paragraphe 5(4) de la même lo…
           both refer to external 5(4)

    5 provisions in English, 4 in French. 1 problem found.

    """
  expect run_on(english, french) == CommandResult { exit_code: 1, stdout: outline }
}

test "decimals that follow on from their opening section are quoted" with scenarios {
  english = """
    6 The Act is amended by adding the following after section 6:
    6.1 Fees are due.
    6.2 Section 6.1 applies.
    7 Section 6 ends in 2030.
    """
  french = """
    6 La même loi est modifiée par adjonction, après l’article 6, de ce qui suit :
    6.1 Les droits sont dus.
    6.2 L’article 6.1 s’applique.
    7 L’article 6 expire en 2030.
    """
  outline = """
      Provision             English                               French
      6                     1: The Act is amended by adding the…  1: La même loi est modifiée par adj…
          both refer to external 6
       6 quoted 6.1         2: Fees are due.                      2: Les droits sont dus.
       6 quoted 6.2         3: Section 6.1 applies.               3: L’article 6.1 s’applique.
           both refer to 6 quoted 6.1
      7                     4: Section 6 ends in 2030.            4: L’article 6 expire en 2030.
          both refer to 6

    4 provisions in English, 4 in French. The versions agree.

    """
  expect run_on(english, french) == CommandResult { stdout: outline }
}

test "the bill resumes after a name that's added to another Act's schedule" with scenarios {
  english = """
    1 The Agency is established.

    2 Schedule I to the Access to Information Act is amended by adding the following in alphabetical order:

    Canadian Drone Agency

    3 Section 9 of the Act is replaced by the following:

    9 Fees are due.

    4 Sections 1 to 3 come into force in 2030.
    """
  french = """
    1 L’Agence est constituée.

    2 L’annexe I de la Loi sur l’accès à l’information est modifiée par adjonction, selon l’ordre alphabétique, de ce qui suit :

    Agence canadienne des drones

    3 L’article 9 de la même loi est remplacé par ce qui suit :

    9 Les droits sont dus.

    4 Les articles 1, 2 et 3 entrent en vigueur en 2030.
    """
  outline = """
      Provision             English                               French
      1                     1: The Agency is established.         1: L’Agence est constituée.
      2                     3: Schedule I to the Access to Info…  3: L’annexe I de la Loi sur l’accès…
          both refer to external Schedule I
      3                     7: Section 9 of the Act is replaced…  7: L’article 9 de la même loi est r…
          both refer to external 9
       3 quoted 9           9: Fees are due.                      9: Les droits sont dus.
      4                     11: Sections 1 to 3 come into force…  11: Les articles 1, 2 et 3 entrent …
          both refer to 1, 2, 3

    5 provisions in English, 5 in French. The versions agree.

    """
  expect run_on(english, french) == CommandResult { stdout: outline }
}

test "a broken reference is reported after a name that's added to a schedule" with scenarios {
  english = """
    1 The schedule to the Privacy Act is amended by adding the following in alphabetical order:

    Canadian Drone Agency

    2 Section 7 comes into force in 2030.
    """
  french = """
    1 L’annexe de la Loi sur la protection des renseignements personnels est modifiée par adjonction, selon l’ordre alphabétique, de ce qui suit :

    Agence canadienne des drones

    2 L’article 7 entre en vigueur en 2030.
    """
  outline = """
      Provision             English                               French
    ! 2                     5: Section 7 comes into force in 20…  5: L’article 7 entre en vigueur en …
          both refer to 7
    !     the English "Section 7" names 7, which that version doesn't have
    !     the French "article 7" names 7, which that version doesn't have

    2 provisions in English, 2 in French. 2 problems found.

    """
  expect run_on(english, french, "--problems") == CommandResult { exit_code: 1, stdout: outline }
}

test "an item that's added to another Act's schedule is quoted" with scenarios {
  english = """
    1 Schedule 3 to the Customs Act is amended by adding the following in numerical order:

    2 Toronto
    """
  french = """
    1 L’annexe 3 de la Loi sur les douanes est modifiée par adjonction, selon l’ordre numérique, de ce qui suit :

    2 Toronto
    """
  outline = """
      Provision             English                               French
      1                     1: Schedule 3 to the Customs Act is…  1: L’annexe 3 de la Loi sur les dou…
          both refer to external Schedule 3
       1 quoted 2           3: Toronto                            3: Toronto

    2 provisions in English, 2 in French. The versions agree.

    """
  expect run_on(english, french) == CommandResult { stdout: outline }
}

test "a quoted heading's reference is the opening provision's, and is external" with scenarios {
  english = """
    1 The heading before section 9 of the Act is replaced by the following:

    Exceptions to Section 12

    Coming into force of section 1
    2 This Act comes into force in 2030.
    """
  french = """
    1 L’intertitre précédant l’article 9 de la même loi est remplacé par ce qui suit :

    Exceptions à l’article 12

    Entrée en vigueur de l’article 1
    2 La présente loi entre en vigueur en 2030.
    """
  outline = """
      Provision             English                               French
      1                     1: The heading before section 9 of …  1: L’intertitre précédant l’article…
          both refer to external 9, external 12
      2                     6: This Act comes into force in 203…  6: La présente loi entre en vigueur…
          both refer to 1

    2 provisions in English, 2 in French. The versions agree.

    """
  expect run_on(english, french) == CommandResult { stdout: outline }
}

test "moving an \"and\" or an \"or\" isn't a difference" with scenarios {
  english = """
    1 Subsection 4(1) of the Act is amended by striking out “and” at the end of paragraph (a), by adding “and” at the end of paragraph (b) and by adding the following after paragraph (b):
    (c) a pilot.
    2 Subsection 5(1) of the Act is amended by striking out "or" at the end of paragraph (a) and by adding the following after that paragraph:
    (a.1) an owner; or
    """
  french = """
    1 Le paragraphe 4(1) de la même loi est modifié par adjonction, après l’alinéa b), de ce qui suit :
    c) le pilote.
    2 Le paragraphe 5(1) de la même loi est modifié par adjonction, après l’alinéa a), de ce qui suit :
    a.1) le propriétaire;
    """
  outline = """
      Provision             English                               French
      1                     1: Subsection 4(1) of the Act is am…  1: Le paragraphe 4(1) de la même lo…
          both refer to external 4(1), external (b)
       1 quoted (c)         2: a pilot.                           2: le pilote.
      2                     3: Subsection 5(1) of the Act is am…  3: Le paragraphe 5(1) de la même lo…
          both refer to external 5(1), external (a)
       2 quoted (a.1)       4: an owner; or                       4: le propriétaire;

    4 provisions in English, 4 in French. The versions agree.

    """
  expect run_on(english, french) == CommandResult { stdout: outline }
}

test "adding at different places is a difference, even if an \"and\" is moved" with scenarios {
  english = """
    1 Subsection 4(1) of the Act is amended by striking out “and” at the end of paragraph (a), by adding “and” at the end of paragraph (b) and by adding the following after paragraph (b):
    (c) a pilot.
    """
  french = """
    1 Le paragraphe 4(1) de la même loi est modifié par adjonction, après l’alinéa a), de ce qui suit :
    c) le pilote.
    """
  outline = """
      Provision             English                               French
    ! 1                     1: Subsection 4(1) of the Act is am…  1: Le paragraphe 4(1) de la même lo…
          both refer to external 4(1)
    !     references differ
    !       only the English reaches external (b), by "paragraph (b)"
    !       only the French reaches external (a), by "alinéa a)"

    2 provisions in English, 2 in French. 1 problem found.

    """
  expect run_on(english, french, "--problems") == CommandResult { exit_code: 1, stdout: outline }
}
