// Runs the command on bills that have definitions.
import server/scenarios { CommandResult }
import ../main { run_on }

test "definitions are paired, counted and reached" with scenarios {
  english = """
    1 The following definitions apply in this Act.

    drone means a pilotless aircraft. (drone)

    operator means
    (a) the owner; or
    (b) an agent of a person in paragraph (a). (exploitant)

    operator licence means a licence under section 2. (brevet d’exploitant)

    Licences
    2 A person in paragraph (b) of the definition operator in section 1 needs a licence.
    """
  french = """
    1 Les définitions qui suivent s’appliquent à la présente loi.

    brevet d’exploitant Brevet visé à l’article 2. (operator licence)

    drone Aéronef sans pilote. (drone)

    exploitant Selon le cas :
    a) le propriétaire;
    b) le mandataire de la personne visée à l’alinéa a). (operator)

    Brevets
    2 La personne visée à l’alinéa b) de la définition de exploitant à l’article 1 doit avoir un brevet.
    """
  outline = """
      Provision             English                               French
      1                     1: The following definitions apply …  1: Les définitions qui suivent s’ap…
       1 "drone"            3: drone means a pilotless aircraft…  5: drone Aéronef sans pilote. (dron…
       1 "operator"         5: operator means                     7: exploitant Selon le cas :
        1 "operator"(a)     6: the owner; or                      8: le propriétaire;
        1 "operator"(b)     7: an agent of a person in paragrap…  9: le mandataire de la personne vis…
            both refer to 1 "operator"(a)
       1 "operator licence"  9: operator licence means a licence…  3: brevet d’exploitant Brevet visé …
           both refer to 2
      2                     12: A person in paragraph (b) of th…  12: La personne visée à l’alinéa b)…
          both refer to 1 "operator"(b)

    7 provisions in English, 7 in French. The versions agree.

    """
  expect run_on(english, french) == CommandResult { stdout: outline }
}

test "a missing definition is reported, and so are references to different paragraphs of one"
    with scenarios {
  english = """
    1 In this Act,

    “operator” means
    (a) the owner; or
    (b) the lessee; (exploitant)

    “zone” means a place where drones may fly. (secteur)

    2 Paragraph (a) of the definition “operator” in section 1 binds the Crown.
    """
  french = """
    1 Les définitions qui suivent s’appliquent à la présente loi.

    « exploitant » Selon le cas :
    a) le propriétaire;
    b) le locataire. (operator)

    2 L’alinéa b) de la définition de « exploitant » à l’article 1 lie la Couronne.
    """
  outline = """
      Provision             English                               French
    !  1 "secteur"          7: “zone” means a place where drone…  (missing)
    !      missing from the French
    ! 2                     9: Paragraph (a) of the definition …  7: L’alinéa b) de la définition de …
    !     references differ
    !       only the English reaches 1 "operator"(a), by "Paragraph (a) of the definition “operator” in section 1"
    !       only the French reaches 1 "operator"(b), by "alinéa b) de la définition de « exploitant » à l’article 1"

    6 provisions in English, 5 in French. 2 problems found.

    """
  expect run_on(english, french, "--problems") == CommandResult { exit_code: 1, stdout: outline }
}

test "a definition that's marked for its own version needs no partner" with scenarios {
  english = """
    1 The following definitions apply in this Act.

    drone means a pilotless aircraft. (drone)

    prescribed means
    (a) fixed by regulation; or
    (b) fixed by order. (Version anglaise seulement)

    2 Fees are due.
    """
  french = """
    1 Les définitions qui suivent s’appliquent à la présente loi.

    drone Aéronef sans pilote. (drone)

    ministère Le ministère des Transports. (French version only)

    2 Les droits sont dus.
    """
  outline = """
      Provision             English                               French
      1                     1: The following definitions apply …  1: Les définitions qui suivent s’ap…
       1 "drone"            3: drone means a pilotless aircraft…  3: drone Aéronef sans pilote. (dron…
       1 "Version anglaise seulement"  5: prescribed means                   (not needed)
        1 "Version anglaise seulement"(a)  6: fixed by regulation; or            (not needed)
        1 "Version anglaise seulement"(b)  7: fixed by order. (Version anglais…  (not needed)
       1 "French version only"  (not needed)                          5: ministère Le ministère des Trans…
      2                     9: Fees are due.                      7: Les droits sont dus.

    6 provisions in English, 4 in French. The versions agree.

    """
  expect run_on(english, french) == CommandResult { stdout: outline }
}

test "a marked definition's other faults are reported, and the other version's mark is a term"
    with scenarios {
  english = """
    1 The following definitions apply in this Act.

    drone means a pilotless aircraft. (drone)

    prescribed means prescribed under section 9. (Version anglaise seulement)

    zone means a place. (French version only)
    """
  french = """
    1 Les définitions qui suivent s’appliquent à la présente loi.

    drone Aéronef sans pilote. (drone)
    """
  outline = """
      Provision             English                               French
    !  1 "Version anglaise seulement"  5: prescribed means prescribed unde…  (not needed)
    !      the English "section 9" names 9, which that version doesn't have
    !  1 "French version only"  7: zone means a place. (French vers…  (missing)
    !      missing from the French

    4 provisions in English, 2 in French. 2 problems found.

    """
  expect run_on(english, french, "--problems") == CommandResult { exit_code: 1, stdout: outline }
}
