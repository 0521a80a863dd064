# Reviews
Bugs 1 to 4 and 10 are fixed as the owner asked, and so is the first case of 11. README.md gives what's left of the
bugs and questions as limits.

## 2027-01-07, at 5bb724f
I gave the built program about 90 written pairs: usual amending formulas, titles of real Acts, quotations for one
version, definitions, schedules, wrapped references, and ordinary words that look like references. That found the
nine bugs below. These found nothing:
- 1,500 lists of letters and numerals with a decimal inserted in one version. Each had just one provision missing.
- 20,000 jumbles of all kinds of line. None panicked.
- Schedules and prose of 20,000 lines, and 5,000 ambiguous labels, each in under a second. 2,000 sections that each
  cite all 2,000 took 3 seconds.
- A byte-order mark, a missing file, a file that isn't UTF-8, and a full disk.

### Bugs, worst first
Each input is the English file, then `---`, then the French.

**1. An inserted decimal shifts the pairing of a later provision.**
```
1 (1) Section 5 of the Act is amended by adding the following after subsection (1):
(1.1) Fees are due.
(1.2) Tolls are due.
---
1 (1) L’article 5 de la même loi est modifié par adjonction, après le paragraphe (1), de ce qui suit :
(1.2) Les péages sont dus.
```
Right: only (1.1) is missing. SPEC.md and rule 2 say that an inserted decimal never shifts later pairings.
Got: three problems. Both files have (1.2), but it's called missing from each, as `1(1.2)` and `1(1) quoted (1.2)`.
That follows "a tie goes to the bill", so the two rules conflict here. See the first question below.

**2. A missing item passes if its words start with a digit or a bracket.**
```
1 Fees are due.
SCHEDULE
1 Benzene
2 1,4-Dioxane
---
1 Les droits sont dus.
ANNEXE
1 Benzène
```
Right: item 2 is missing from the French (rules 3 and 6). README.md excuses only an item with a small letter.
Got: "The versions agree", exit 0. Likewise with "2 (4-Chlorophenyl)methanone".

**3. A reference to another Act reaches the bill if the title has a word such as "at" or "from".**
```
1 Fees are due.
2 Section 1 of the Species at Risk Act applies.
---
1 Les droits sont dus.
2 L’article 1 s’applique.
```
Right: the references differ, since NOTES.md says that one into another Act is external.
Got: "both refer to 1" and "The versions agree", exit 0. The correct French, "L’article 1 de la Loi sur les espèces
en péril", is said to differ. These reach the bill too: "of the Protecting Canadians from Online Crime Act", "of the
Customs Tariff", "of the Canada Pension Plan", "of the other Act", "de l’autre loi", "des règlements" and "of the
English and French versions of the Act".

**4. A list's later label is dropped after words between commas.**
```
1 (1) Fees are due.
(2) Dues are due.
(3) Tolls are due.
2 Subsection 1(1) or, as the case may be, (2) applies.
---
1 (1) Les droits sont dus.
(2) Les frais sont dus.
(3) Les péages sont dus.
2 Le paragraphe 1(1) ou, selon le cas, (3) s’applique.
```
Right: only the English reaches 1(2), and only the French 1(3) (rules 4 and 6).
Got: "both refer to 1(1)" and "The versions agree", exit 0.

**5. An amendment that quotes nothing gets false broken references.**
```
1 Section 20 of the Act is renumbered as subsection 20(1).
---
1 L’article 20 de la même loi devient le paragraphe 20(1).
```
Right: they agree, since 20(1) is the other Act's.
Got: in each version, "names 20(1), which that version doesn't have". Likewise with "The Act is amended by repealing
section 20", "Section 20 of the Act is amended … by repealing paragraph (c)", and "The Act is amended by replacing
“fee” with “charge” in the following provisions:" above "(a) section 12".

**6. Different terms are called a repeat in a quotation for one version.**
```
1 Section 2 of the English version of the Act is amended by adding the following:
U.S. account means a foreign account. (compte américain)
U.S. person means a citizen. (personne américaine)
---
1 L’article 2 de la version anglaise de la même loi est modifié par adjonction de ce qui suit :
U.S. account means a foreign account. (compte américain)
U.S. person means a citizen. (personne américaine)
```
Right: they agree. The terms differ, and so do the bracketed ones.
Got: each version "has used this label already". Likewise with "Class A licence, in relation to a drone, means" and
"Class B licence, …", and with the French "zone A" and "zone B", each on a line above its paragraphs.

**7. The French verb "a" makes a range.**
```
1 A committee is established.
2 The committee under section 1 has 5 members.
---
1 Un comité est constitué.
2 Le comité visé à l’article 1 a 5 membres.
```
Right: they agree, since both reach only section 1.
Got: "article 1 a 5" is broken, and the references differ. Likewise with "porte la somme prévue à l’article 1 à
5 millions de dollars".

**8. A reference to a term that's defined within a sentence is called broken.**
```
1 (1) In this section, bee means an insect.
(2) The definition bee in subsection (1) applies.
---
1 (1) Au présent article, abeille s’entend d’un insecte.
(2) La définition de abeille au paragraphe (1) s’applique.
```
Right: they agree. Subsection (1) defines the term, even if README.md makes that "just the provision's words".
Got: three problems. Each reference is broken, and they differ.

**9. The lists of a formula's variables are called repeats.**
```
1 The amount is determined by the formula A + B, where
A is the total of
(a) fees, and
(b) dues; and
B is the total of
(a) tolls, and
(b) fines.
---
1 La somme est obtenue par la formule A + B, où :
A représente le total :
a) des droits,
b) des frais;
B le total :
a) des péages,
b) des amendes.
```
Right: they agree. This is the usual federal style, and README.md gives no limit on formulas.
Got: four problems, since each version "has used this label already" at `1(a)#2` and `1(b)#2`.

### For the owner to decide
README.md or NOTES.md gives each of these. I tried them, and they could hurt a user.
1. Should a tie still go to the bill when the opening provision names what it quotes, or the label is a decimal?
   When subsection (1) adds (1.1) and (1.2) to an Act, (1.2) becomes the bill's, and its "subsection (1.1)" is called
   broken. When "(2) Subsections 6(2) and (3) of the Act are replaced" quotes both, (3) becomes the bill's, and its
   "section 1" reaches the bill's section 1 with no warning.
2. Should an entry with no bracketed term pass with a marked definition after it? If the English has "hive means a
   box." above one that ends with "(Version anglaise seulement)", and the French has neither, the versions agree.
3. Should the files have to name the same version? They agree when the English amends "the French version" and the
   French amends "la version anglaise", with different quoted words.
4. Should a quoted "(French version only)" definition be missing when the French file lacks it? The versions agree
   (question 1 in NOTES.md).
5. Should there be a warning for what isn't read? Each of these agrees: a SCHEDULE A that the French lacks; "Part 1"
   with "La partie 2"; "s. 1" with "art. 2"; "4 (1) to 4 (3) [Repealed]" with "4 (1) à 4 (2) [Abrogés]"; and the two
   items "(a) paragraph 1(a) or" and "(b) the rules" with the one item "a) l’alinéa 1a) ou b)".
6. Should a paragraph of another Act's definition stay tied to its section? "(a) of the definition bee in section 2"
   and "(b) of the definition hive in section 3", both of the Code, agree with a French that exchanges (a) and (b).
7. Should closing words need a comma or a semicolon above them? After "(b) omits" and a blank line, "is guilty under
   section 2" is credited to (b), so a correct pair gets two problems.

## 2027-01-08, at 18535a8
I looked where the first review didn't, with about 110 written pairs: the check for swapped files, Parts of schedules,
summaries, headings, line breaks and indents, Acts that are named away from their labels, "that section", and
coordinating amendments. That found the nine bugs below. Bugs and questions are numbered on from the first review's.
These found no bug:
- Input through pipes and a link, a folder, UTF-16, a file cut within a character, the same file twice, the program's
  own outline as input, and tables of phrases that are empty or have CRLF line ends.
- 4,000 definitions with paragraphs, 4,000 quotations, and 12,000 repeated labels, each in under a second.
- Lines that end with a colon take quadratic time within one provision or schedule. In a release build, 4,000 lines of
  "Name and address of the applicant:" took 7 seconds, and 16,000 took 114. I doubt that a real form is that long.

### Bugs, worst first
Each input is the English file, then `---`, then the French.

**10. A missing item passes in a Part of a schedule that starts again at 1.**
```
1 Fees are due.
SCHEDULE
PART 1
1 Benzene
2 Toluene
PART 2
1 Lead
---
1 Les droits sont dus.
ANNEXE
PARTIE 1
1 Benzène
2 Toluène
PARTIE 2
```
Right: "1 Lead" is missing from the French (rules 3 and 6). README.md excuses only a Part's heading.
Got: "The versions agree", exit 0, with item 2 shown as "Toluene PART 2 1 Lead". Likewise when only the English has
"30 Xylene" straight after item 2. With blank lines between the lines, a correct pair is told that each version "has
used this label already".

**11. A reference to another Act reaches the bill unless the title comes straight after its labels.**
```
1 Fees are due.
2 Tolls are due.
3 Section 1 or 2, as the case may be, of the Customs Act applies.
---
1 Les droits sont dus.
2 Les péages sont dus.
3 L’article 1 ou 2, selon le cas, s’applique.
```
Right: the references differ, since the English ones are external. Unlike those in bug 3, this title is a known kind.
Got: "both refer to 1, 2" and "The versions agree", exit 0. The correct French, "L’article 1 ou 2 de la Loi sur les
douanes, selon le cas", is said to differ. Likewise, under "The following provisions of the Criminal Code apply:",
"(a) section 1" reaches the bill, and "(b) section 320" is called broken.

**12. A broken reference passes if the next clause starts with another Act's section.**
```
1 Fees are due.
2 The Minister may waive section 99, and section 7 of the Criminal Code does not apply.
---
1 Les droits sont dus.
2 Le ministre peut écarter l’article 99, et l’article 7 du Code criminel ne s’applique pas.
```
Right: section 99 is the bill's, and is broken (rule 6). These are two clauses, and not a list of the Code's sections.
Got: "both refer to external 99, external 7" and "The versions agree", exit 0. With 1 for 99, and a semicolon for the
French ", et", a correct pair is said to differ.

**13. Files in the right order are refused as swapped if they mention a Division.**
```
1 Fees are due.
2 Division 2 comes into force on royal assent.
---
1 Les droits sont dus.
2 La section 2 entre en vigueur à la sanction royale.
```
Right: they agree. README.md says that a mention of a whole Division isn't compared.
Got: "the files look swapped", exit 2. Given French first, they're accepted, and "both refer to 2". A real reference
needn't save them: "Division 2 applies despite section 1, and Division 3 does not" is refused too, with its French.

**14. An inserted (h.1) unpairs a quoted (i).**
```
1 Paragraph 5(i) of the Act is replaced by the following:
(h.1) fees;
(i) tolls.
---
1 L’alinéa 5i) de la même loi est remplacé par ce qui suit :
i) les péages.
```
Right: only (h.1) is missing (SPEC.md and rule 2). Unlike in bug 1, both files keep the label in the quotation.
Got: three problems. There are two rows named `1 quoted (i)`, one missing from each version, and neither is called
ambiguous.

**15. A line that ends with "section" or "articles" swallows the next provision.**
```
1 The portion of section 5 of the Act before paragraph (a) is replaced by the following:
5 A person referred to in section 4 may, under that section
2 Section 6 of the Act is repealed.
---
1 Le passage de l’article 5 de la même loi précédant l’alinéa a) est remplacé par ce qui suit :
5 La personne visée à l’article 4 peut, en vertu de cet article :
2 L’article 6 de la même loi est abrogé.
```
Right: they agree. "that section" is whole, and the 2 is next in sequence, with a capital after it.
Got: section 2 is "missing from the English", and the references differ. Likewise in a schedule, where "1 Jouets et
autres articles" swallows "2 Savon".

**16. The lists in a bill's summary are called repeats.**
```
SUMMARY
Part 1 amends the Bees Act to
(a) set fees; and
(b) set tolls.
Part 2 amends the Hives Act to
(a) set fines; and
(b) set dues.
1 Fees are due.
---
SOMMAIRE
La partie 1 modifie la Loi sur les abeilles pour :
a) fixer les droits;
b) fixer les péages.
La partie 2 modifie la Loi sur les ruches pour :
a) fixer les amendes;
b) fixer les frais.
1 Les droits sont dus.
```
Right: they agree. This is how federal bills begin, and README.md doesn't say to leave the summary out.
Got: four problems, since each version "has used this label already" at `(a)#2` and `(b)#2`.

**17. Wrapping a line turns ordinary brackets into a provision.**
```
1 Fees are due within thirty
(30) days.
2 If a fee is unpaid,
the permit lapses. (See Form 2)
---
1 Les droits sont dus dans les trente (30) jours.
2 Si le droit est impayé, le permis expire. (Voir la formule 2)
```
Right: they agree, as they do without the two line breaks. README.md says that lines may wrap.
Got: three problems. The French is said to lack a subsection `1(30)` and a definition `2 "See Form 2"`.

**18. A definition is lost if its bracketed term spells a Roman numeral.**
```
1 In this Act,
mix means a blend. (mélange)
---
1 Les définitions qui suivent s’appliquent à la présente loi.
mélange Assemblage. (mix)
```
Right: they agree, since each starts with the term that the other ends with.
Got: `1 "mélange"` is "missing from the French". And if only the English ends its definitions with "ten means 10.
(dix)", the versions agree.

### For the owner to decide
Each of these follows a rule in README.md or NOTES.md. I tried them, and they could hurt a user.

8. Should "of this Act" still be external in a provision that opens a quotation? "When section 1 of this Act comes into
   force, section 5 of the Code is replaced by the following:" agrees with a French that exchanges the 1 and the 5.
9. Should "paragraph (z) of the definition bee", with no section, be looked up when the bill defines that term? It's
   `external (z)`, so it passes though there's no (z), and though the French names another definition.
10. Should the built-in tables have more of the usual words? Correct pairs get problems with "is enacted as follows:",
    "is to be read as follows:", "Article 5 of the Convention", "Annex 2 of the Agreement", "de ladite loi" and "dudit
    paragraphe". And "Sections 1 and 2, as well as 3" agrees with "Les articles 1 et 2 ainsi que 4".
11. Should a heading that starts with a year be a section? "2027 Taxation Year", between sections 1 and 2, gives a
    correct pair three problems.
12. Should a smaller indent start closing words when the list then goes on? If only a paragraph's first line is
    indented, and it wraps after a comma, its later references go to the section, so a correct pair gets two problems.
