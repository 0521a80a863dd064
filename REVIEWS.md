# Reviews

## 2027-01-07, at 5bb724f
I gave the built program about 90 written pairs: usual amending formulas, titles of real Acts, quotations for one
version, definitions, schedules, wrapped references, and ordinary words that look like references. That found the
nine bugs below. These found nothing:
- 1,500 lists of letters and numerals with a decimal inserted in one version. Each had just one provision missing.
- 20,000 jumbles of all kinds of line. None panicked.
- Schedules and prose of 20,000 lines, and 5,000 ambiguous labels, each in under a second. 2,000 sections that each
  cite all 2,000 took 3 seconds.
- A byte-order mark, a missing file, a file that isn't UTF-8, and a full disk.

### Bugs, worst first
Each input is the English file, then `---`, then the French.

**1. An inserted decimal shifts the pairing of a later provision.**
```
1 (1) Section 5 of the Act is amended by adding the following after subsection (1):
(1.1) Fees are due.
(1.2) Tolls are due.
---
1 (1) L’article 5 de la même loi est modifié par adjonction, après le paragraphe (1), de ce qui suit :
(1.2) Les péages sont dus.
```
Right: only (1.1) is missing. SPEC.md and rule 2 say that an inserted decimal never shifts later pairings.
Got: three problems. Both files have (1.2), but it's called missing from each, as `1(1.2)` and `1(1) quoted (1.2)`.
That follows "a tie goes to the bill", so the two rules conflict here. See the first question below.

**2. A missing item passes if its words start with a digit or a bracket.**
```
1 Fees are due.
SCHEDULE
1 Benzene
2 1,4-Dioxane
---
1 Les droits sont dus.
ANNEXE
1 Benzène
```
Right: item 2 is missing from the French (rules 3 and 6). README.md excuses only an item with a small letter.
Got: "The versions agree", exit 0. Likewise with "2 (4-Chlorophenyl)methanone".

**3. A reference to another Act reaches the bill if the title has a word such as "at" or "from".**
```
1 Fees are due.
2 Section 1 of the Species at Risk Act applies.
---
1 Les droits sont dus.
2 L’article 1 s’applique.
```
Right: the references differ, since NOTES.md says that one into another Act is external.
Got: "both refer to 1" and "The versions agree", exit 0. The correct French, "L’article 1 de la Loi sur les espèces
en péril", is said to differ. These reach the bill too: "of the Protecting Canadians from Online Crime Act", "of the
Customs Tariff", "of the Canada Pension Plan", "of the other Act", "de l’autre loi", "des règlements" and "of the
English and French versions of the Act".

**4. A list's later label is dropped after words between commas.**
```
1 (1) Fees are due.
(2) Dues are due.
(3) Tolls are due.
2 Subsection 1(1) or, as the case may be, (2) applies.
---
1 (1) Les droits sont dus.
(2) Les frais sont dus.
(3) Les péages sont dus.
2 Le paragraphe 1(1) ou, selon le cas, (3) s’applique.
```
Right: only the English reaches 1(2), and only the French 1(3) (rules 4 and 6).
Got: "both refer to 1(1)" and "The versions agree", exit 0.

**5. An amendment that quotes nothing gets false broken references.**
```
1 Section 20 of the Act is renumbered as subsection 20(1).
---
1 L’article 20 de la même loi devient le paragraphe 20(1).
```
Right: they agree, since 20(1) is the other Act's.
Got: in each version, "names 20(1), which that version doesn't have". Likewise with "The Act is amended by repealing
section 20", "Section 20 of the Act is amended … by repealing paragraph (c)", and "The Act is amended by replacing
“fee” with “charge” in the following provisions:" above "(a) section 12".

**6. Different terms are called a repeat in a quotation for one version.**
```
1 Section 2 of the English version of the Act is amended by adding the following:
U.S. account means a foreign account. (compte américain)
U.S. person means a citizen. (personne américaine)
---
1 L’article 2 de la version anglaise de la même loi est modifié par adjonction de ce qui suit :
U.S. account means a foreign account. (compte américain)
U.S. person means a citizen. (personne américaine)
```
Right: they agree. The terms differ, and so do the bracketed ones.
Got: each version "has used this label already". Likewise with "Class A licence, in relation to a drone, means" and
"Class B licence, …", and with the French "zone A" and "zone B", each on a line above its paragraphs.

**7. The French verb "a" makes a range.**
```
1 A committee is established.
2 The committee under section 1 has 5 members.
---
1 Un comité est constitué.
2 Le comité visé à l’article 1 a 5 membres.
```
Right: they agree, since both reach only section 1.
Got: "article 1 a 5" is broken, and the references differ. Likewise with "porte la somme prévue à l’article 1 à
5 millions de dollars".

**8. A reference to a term that's defined within a sentence is called broken.**
```
1 (1) In this section, bee means an insect.
(2) The definition bee in subsection (1) applies.
---
1 (1) Au présent article, abeille s’entend d’un insecte.
(2) La définition de abeille au paragraphe (1) s’applique.
```
Right: they agree. Subsection (1) defines the term, even if README.md makes that "just the provision's words".
Got: three problems. Each reference is broken, and they differ.

**9. The lists of a formula's variables are called repeats.**
```
1 The amount is determined by the formula A + B, where
A is the total of
(a) fees, and
(b) dues; and
B is the total of
(a) tolls, and
(b) fines.
---
1 La somme est obtenue par la formule A + B, où :
A représente le total :
a) des droits,
b) des frais;
B le total :
a) des péages,
b) des amendes.
```
Right: they agree. This is the usual federal style, and README.md gives no limit on formulas.
Got: four problems, since each version "has used this label already" at `1(a)#2` and `1(b)#2`.

### For the owner to decide
README.md or NOTES.md gives each of these. I tried them, and they could hurt a user.
1. Should a tie still go to the bill when the opening provision names what it quotes, or the label is a decimal?
   When subsection (1) adds (1.1) and (1.2) to an Act, (1.2) becomes the bill's, and its "subsection (1.1)" is called
   broken. When "(2) Subsections 6(2) and (3) of the Act are replaced" quotes both, (3) becomes the bill's, and its
   "section 1" reaches the bill's section 1 with no warning.
2. Should an entry with no bracketed term pass with a marked definition after it? If the English has "hive means a
   box." above one that ends with "(Version anglaise seulement)", and the French has neither, the versions agree.
3. Should the files have to name the same version? They agree when the English amends "the French version" and the
   French amends "la version anglaise", with different quoted words.
4. Should a quoted "(French version only)" definition be missing when the French file lacks it? The versions agree
   (question 1 in NOTES.md).
5. Should there be a warning for what isn't read? Each of these agrees: a SCHEDULE A that the French lacks; "Part 1"
   with "La partie 2"; "s. 1" with "art. 2"; "4 (1) to 4 (3) [Repealed]" with "4 (1) à 4 (2) [Abrogés]"; and the two
   items "(a) paragraph 1(a) or" and "(b) the rules" with the one item "a) l’alinéa 1a) ou b)".
6. Should a paragraph of another Act's definition stay tied to its section? "(a) of the definition bee in section 2"
   and "(b) of the definition hive in section 3", both of the Code, agree with a French that exchanges (a) and (b).
7. Should closing words need a comma or a semicolon above them? After "(b) omits" and a blank line, "is guilty under
   section 2" is credited to (b), so a correct pair gets two problems.
