// Runs the command on bills that name one language's version of an Act.
import server/scenarios { CommandResult }
import ../main { run_on }

test "one version of another Act is external, and one of this Act is the bill's" with scenarios {
  english = """
    1 Section 5 of the French version of the Act is repealed.

    2 Subsection 1(2) of the English version of the Aeronautics Act is repealed.

    3 Section 1 of the French version of this Act comes into force in 2030.
    """
  french = """
    1 L’article 5 de la version française de la même loi est abrogé.

    2 Le paragraphe 1(2) de la version anglaise de la Loi sur l’aéronautique est abrogé.

    3 L’article 1 de la version française de la présente loi entre en vigueur en 2030.
    """
  outline = """
      Provision             English                               French
      1                     1: Section 5 of the French version …  1: L’article 5 de la version frança…
          both refer to external 5
      2                     3: Subsection 1(2) of the English v…  3: Le paragraphe 1(2) de la version…
          both refer to external 1(2)
      3                     5: Section 1 of the French version …  5: L’article 1 de la version frança…
          both refer to 1

    3 provisions in English, 3 in French. The versions agree.

    """
  expect run_on(english, french) == CommandResult { stdout: outline }
}

test "a quotation for the French version is read in French in both files" with scenarios {
  english = """
    1 Section 5 of the French version of the Act is replaced by the following:

    5 Les droits visés à l’article 3 sont dus.

    2 Section 1 comes into force in 2030.
    """
  french = """
    1 L’article 5 de la version française de la même loi est remplacé par ce qui suit :

    5 Les droits visés à l’article 3 sont dus.

    2 L’article 1 entre en vigueur en 2030.
    """
  outline = """
      Provision             English                               French
      1                     1: Section 5 of the French version …  1: L’article 5 de la version frança…
          both refer to external 5
       1 quoted 5           3: Les droits visés à l’article 3 s…  3: Les droits visés à l’article 3 s…
           both refer to external 3
      2                     5: Section 1 comes into force in 20…  5: L’article 1 entre en vigueur en …
          both refer to 1

    3 provisions in English, 3 in French. The versions agree.

    """
  expect run_on(english, french) == CommandResult { stdout: outline }
}

test "a quotation for the English version is read in English, and the next one isn't"
    with scenarios {
  english = """
    1 Subsections 5(2) and (3) of the English version of the Act are replaced by the following:

    (2) The fees under section 3 are due.

    (3) Subsection (2) does not apply to a toy.

    2 Section 8 of the Act is replaced by the following:

    8 See section 4.
    """
  french = """
    1 Les paragraphes 5(2) et (3) de la version anglaise de la même loi sont remplacés par ce qui suit :

    (2) The fees under section 3 are due.

    (3) Subsection (2) does not apply to a toy.

    2 L’article 8 de la même loi est remplacé par ce qui suit :

    8 Voir l’article 4.
    """
  outline = """
      Provision             English                               French
      1                     1: Subsections 5(2) and (3) of the …  1: Les paragraphes 5(2) et (3) de l…
          both refer to external 5(2), external 5(3)
       1 quoted (2)         3: The fees under section 3 are due.  3: The fees under section 3 are due.
           both refer to external 3
       1 quoted (3)         5: Subsection (2) does not apply to…  5: Subsection (2) does not apply to…
           both refer to 1 quoted (2)
      2                     7: Section 8 of the Act is replaced…  7: L’article 8 de la même loi est r…
          both refer to external 8
       2 quoted 8           9: See section 4.                     9: Voir l’article 4.
           both refer to external 4

    5 provisions in English, 5 in French. The versions agree.

    """
  expect run_on(english, french) == CommandResult { stdout: outline }
}

test "two copies of a quotation may differ, and a problem names the files" with scenarios {
  english = """
    1 Section 5 of the French version of the Act is replaced by the following:

    5 Les droits visés à l’article 3 sont dus.
    """
  french = """
    1 L’article 5 de la version française de la même loi est remplacé par ce qui suit :

    5 Les droits visés à l’article 4 sont dus.
    """
  outline = """
      Provision             English                               French
    !  1 quoted 5           3: Les droits visés à l’article 3 s…  3: Les droits visés à l’article 4 s…
    !      references differ
    !        only the English reaches external 3, by "article 3"
    !        only the French reaches external 4, by "article 4"

    2 provisions in English, 2 in French. 1 problem found.

    """
  expect run_on(english, french, "--problems") == CommandResult { exit_code: 1, stdout: outline }
}

test "a quoted heading for one version is read in its language" with scenarios {
  english = """
    1 The heading before section 5 of the French version of the Act is replaced by the following:

    Exceptions à l’article 3

    2 Section 1 comes into force in 2030.
    """
  french = """
    1 L’intertitre précédant l’article 5 de la version française de la même loi est remplacé par ce qui suit :

    Exceptions à l’article 3

    2 L’article 1 entre en vigueur en 2030.
    """
  outline = """
      Provision             English                               French
      1                     1: The heading before section 5 of …  1: L’intertitre précédant l’article…
          both refer to external 5, external 3
      2                     5: Section 1 comes into force in 20…  5: L’article 1 entre en vigueur en …
          both refer to 1

    2 provisions in English, 2 in French. The versions agree.

    """
  expect run_on(english, french) == CommandResult { stdout: outline }
}

test "a definition that's quoted for one version pairs with its copy" with scenarios {
  english = """
    1 Section 2 of the French version of the Act is amended by adding the following in alphabetical order:

    ministre Le ministre visé à l’article 4. (Minister)

    2 Section 1 comes into force in 2030.
    """
  french = """
    1 L’article 2 de la version française de la même loi est modifié par adjonction, selon l’ordre alphabétique, de ce qui suit :

    ministre Le ministre visé à l’article 4. (Minister)

    2 L’article 1 entre en vigueur en 2030.
    """
  outline = """
      Provision             English                               French
      1                     1: Section 2 of the French version …  1: L’article 2 de la version frança…
          both refer to external 2
       1 quoted "Minister"  3: ministre Le ministre visé à l’ar…  3: ministre Le ministre visé à l’ar…
           both refer to external 4
      2                     5: Section 1 comes into force in 20…  5: L’article 1 entre en vigueur en …
          both refer to 1

    3 provisions in English, 3 in French. The versions agree.

    """
  expect run_on(english, french) == CommandResult { stdout: outline }
}

test "a definition that only one file quotes for a version is missing" with scenarios {
  english = """
    1 Section 2 of the French version of the Act is amended by adding the following in alphabetical order:

    ministre Le ministre visé à l’article 4. (Minister)
    """
  french = """
    1 L’article 2 de la version française de la même loi est modifié par adjonction, selon l’ordre alphabétique, de ce qui suit :

    ministre Le ministre visé à l’article 4. (Minister)

    secteur Aire de vol. (zone)
    """
  outline = """
      Provision             English                               French
    !  1 quoted "zone"      (missing)                             5: secteur Aire de vol. (zone)
    !      missing from the English

    2 provisions in English, 3 in French. 1 problem found.

    """
  expect run_on(english, french, "--problems") == CommandResult { exit_code: 1, stdout: outline }
}

test "a marked definition is missing if both files quote for its version" with scenarios {
  english = """
    1 Section 2 of the French version of the Act is amended by adding the following:
    abeille Insecte. (bee)
    rucher Lieu des ruches. (French version only)
    """
  french = """
    1 L’article 2 de la version française de la même loi est modifié par adjonction de ce qui suit :
    abeille Insecte. (bee)
    """
  outline = """
      Provision             English                               French
    !  1 quoted "French version only"  3: rucher Lieu des ruches. (French …  (missing)
    !      missing from the French

    3 provisions in English, 2 in French. 1 problem found.

    """
  expect run_on(english, french, "--problems") == CommandResult { exit_code: 1, stdout: outline }
}

test "two marked definitions are only copies if they start with the same term" with scenarios {
  english = """
    1 Section 2 of the French version of the Act is amended by adding the following:
    abeille Insecte. (bee)
    miel Sucre. (French version only)
    """
  french = """
    1 L’article 2 de la version française de la même loi est modifié par adjonction de ce qui suit :
    abeille Insecte. (bee)
    cire Gras. (French version only)
    """
  outline = """
      Provision             English                               French
    !  1 quoted "French version only"  3: miel Sucre. (French version only)  (missing)
    !      missing from the French
    !  1 quoted "French version only"  (missing)                             3: cire Gras. (French version only)
    !      missing from the English

    3 provisions in English, 3 in French. 2 problems found.

    """
  expect run_on(english, french, "--problems") == CommandResult { exit_code: 1, stdout: outline }
}
