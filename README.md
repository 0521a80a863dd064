# billcheck

billcheck is for legislative drafters who keep the English and French versions of a bill as plain text. It checks
that the two have the same provisions, and that their references point to the same places. It works out the nesting
from labels such as (2), (b) and (iv), resolves the references in each language, and prints a paired outline. It
doesn't judge the translation, and it has [limits](#limits) that can hide a difference.

## Running it
From this folder, build the program, and then give it the English file and the French one:

    stet release -o out/billcheck
    out/billcheck --problems examples/bees.en.txt examples/bees.fr.txt

The release proves and tests the program first, which takes a few minutes. The second command prints this:

```
  Provision             English                               French
!  2(2)                 16: A person described in paragraph…  16: La personne visée aux alinéas (…
       both refer to 2(1)(a), 2(1)(b), 2(1)(c), external 19
!      references differ
!        only the English reaches 2(1)(b.1), by "paragraphs (1)(a) to (c)"
! 2.1                   20: An inspector may open any hive.   (missing)
!     missing from the French

15 provisions in English, 14 in French. 2 problems found.
```

The French lacks section 2.1, and its list of paragraphs leaves out the (b.1) that the English range takes in.
Problems are marked `!`, and each excerpt starts with its line number. Without `--problems`, the outline lists every
provision.

These are the problems that it reports:
- One version lacks a provision, or has it in a different order.
- A provision's references reach different places in the two versions, or name a provision that doesn't exist.
- A label's neighbors don't settle it. Both readings are given, as in `paragraph 1(i) or subparagraph 1(h)(i)`.
- A label is repeated or out of sequence.

It exits with 0 if the versions agree, 1 if there are problems, 2 if the input can't be used, and 3 if the outline
couldn't be written. A closed pipe ends it with 141.

## The input
This section gives the main rules, and [NOTES.md](NOTES.md) has the finer ones.

The English comes first. The files are refused as swapped if more references are found in them with
the languages exchanged. A tie, such as a bill with no references, is checked as it was given.

### Labels
Each version is UTF-8 text, and each provision starts a line. Lines may wrap, and needn't be
indented. A line can start with several labels, as in `2 (1) The Minister`, and any label can have a
decimal, as in `(b.1)`.

| Label | English | French |
|-|-|-|
| `5` or `5.` | section | article |
| `(2)` | subsection | paragraphe |
| `(b)` or `b)` | paragraph | alinéa |
| `(iv)` | subparagraph | sous-alinéa |
| `(A)` | clause | division |
| `(I)` | subclause | subdivision |

One line can stand for several provisions, as in `2 to 4 [Repealed]` or `c) et d) [Abrogés]`. It has only labels of
one level, after any of their parents' as in `4 (1) to (3)`, and then words that are all in square brackets. A range
stands for its two ends and each label without a decimal between them. It's refused if it runs backward, if it stands
for more than 1,000 provisions, or if its neighbors don't settle whether it's of letters or numerals.

### Phrases
The reference phrases in [phrases/](phrases/english.txt) are built in. To change them, edit a copy
and pass it with `--english-phrases FILE` or `--french-phrases FILE`. With `from` and `to` in the
table, "from section 1 to section 3" reaches what "sections 1 to 3" does. "as the case may be", "if
applicable", "selon le cas" and "le cas échéant" are passed over, with their two commas, after a word that joins a
list and before a container.

Another Act's title ends with a word such as "Act" or "Code", and may have "at", "from", "by" or "with" between two
words that have capitals. The tables also have some whole names, such as "the other Act" and "the Customs Tariff".

A table may leave out any meaning, so an older one still loads. It then does without what that meaning is
for: with no `amends` it finds no quotations, with no `alone` every definition needs a partner, and with no
`english` or `french` it doesn't see that a version is named. With no `partition` it sees no Parts, so give that
to both tables or to neither.

### Definitions
A definition has an address such as `2 "aircraft"(b)`, which is reached by "paragraph (b) of the definition aircraft in
section 2". It starts on a new line, after the opening words of a section or subsection, or after another definition.
It ends with a period or a semicolon and the other language's term, as in "a balloon. (aéronef)". Definitions pair by
their terms, and are shown in the English order.

The opening words end at their first break. That's a line that ends with a period, comma, colon, semicolon or long
dash, or that has a blank line or a quotation mark after it. If the first definition only pairs from a later break,
they end there.

An English definition that ends with "(Version anglaise seulement)", or a French one that ends with "(French
version only)", needs no partner. It and its paragraphs show "(not needed)" in place of "(missing)". But
where both files quote for the same one version, both have to quote it.

### Quotations
A quoted provision has an address such as `8 quoted 12.1(1)`. A quotation starts after a provision that ends with a
colon and says, for example, "replaced by the following". It ends at a schedule, or where the bill's numbering resumes
with the fewest faults.

A quotation may be only words, such as a heading or a name for another Act's schedule. Punctuated or not, they belong
to the opening provision, so their references are external. In that provision, the mention in "“and” at the end of
paragraph (a)" doesn't count, and nor does one after “or”, since French lists have no such word to move.

If the opening provision says "French version" or "English version" before its colon, and not both, the quotation
is read with that language's phrases. In the French file, the words are "version française" and "version anglaise".
Its definitions pair by their bracketed term alone, as in `1 quoted "Minister"`. In a problem, "the English" and
"the French" always mean the files. "Section 5 of the French version of the Act" reaches what "section 5 of the
Act" does, and likewise with "this Act". So both are external in a provision that opens a quotation.

### Schedules
An item of a schedule has an address such as `Schedule 1 item 2(a)`. A schedule starts at a line that's only SCHEDULE or
ANNEXE, and any number or Roman numeral, and it ends at the next one. Schedules and items are reached by "Schedules 1
to 3", "the schedule" and "item 2 of Schedule 1".

In a schedule, a Part's heading is a line that's only PART or PARTIE and a number or Roman numeral. If either
version's items start again at 1 in a later Part, that schedule's are addressed by Part in both, as in `Schedule Part
2 item 1`. Each Part is then numbered on its own, and has no row. "Item 1 of Part 2 of the schedule" reaches that
item. A reference that names no Part reaches only an item above the first Part, and is otherwise broken.

An item's words may start with a digit or a bracket in place of a capital, as in "2 1,4-Dioxane".

## What's proved
The proofs are about a bill as it was read, and cover runs that finish. Reading it is only tested: dividing the
text into labels and words, finding its quotations, Parts and references, and pairing its definitions. So is passing each
file's labels, punctuation and references from one proved step to the next. A misread bill can still get "The
versions agree", as the [limits](#limits) show.

The rules are numbered as in [NOTES.md](NOTES.md). An address is a provision's full label, such as 2(1)(b). A marked
definition is one that ends with "(Version anglaise seulement)" in English, or "(French version only)" in French,
unless both files quote for the same one version there.

| Rule | Proved | Only tested |
|-|-|-|
| 1 | The labels are read in a way that has the fewest faults, by the weights in NOTES.md. A label is ambiguous exactly when an equally good way reads it at another level, and it's then reported with two readings. | Tests check which levels a label could be at. In the report, they check that both addresses have the right outer labels, that the first follows the other version, and that the second is one of the best readings. |
| 2 | A provision is paired with the one at the same address, whatever else either version has. | Tests check that inserting a provision leaves the others' addresses alone. In a quotation it may not, as with (h.1) and the ties in the limits, and later pairings then shift. |
| 3 | Each label that was found becomes a provision. Each provision has one row, which holds both versions of it. It's called missing from a version exactly when it isn't there, unless it's a marked definition or is inside one. | Tests check which definitions are marked, how the rows are printed, and where a row with no partner goes. |
| 4 | Two paired provisions' references are said to differ exactly when one reaches something that the other doesn't. A provision with no words of its own counts the same as all of its children, and so on down. So references that pass never reach a provision's words in only one language. | Tests check the address that a reference names, whether that's in this bill or another Act, and which provision the reference stands in. |
| 5 | Given its two ends, a range reaches everything from the first to the end of the last, and nothing else. So "(1) to (3)(a)" stops short of (3)(b). A backward range is marked as broken, and so is a reference to a provision that the bill lacks. | Tests check how its ends are read from the text, how a container such as "of sections 3 to 5" is applied, and ranges in other Acts. |
| 6 | The versions agree exactly when they have the same provisions in the same order, no label is ambiguous, repeated or out of sequence (decimals may skip, and a Part may start at any item), and no reference that was found is broken or differs. A check exits with 0 only then. Marked definitions are the exception: they and their paragraphs may be absent from the other version, and in a bill that has one, a label may follow a gap if the other version has it in sequence. | Tests check that such a gap only passes where the marked definition interrupts a list. They also check that a term defined twice is noticed, how the verdict is printed, and which row shows a fault in order or numbering. |
| 7 | Two files never look swapped in both orders. | Tests check how their references are counted, and that the command tries both orders and refuses the one that looks swapped. |
| 8 | Unless it's refused, the range in a line such as "2 to 4 [Repealed]" stands for just its two ends and each label without a decimal between them. That's at most 1,000 provisions. | Tests check how such a line is found and its ends are read, which ranges are refused, and that the outline is the same as with a line for each. |
| 10 | A reference in a quoted provision reaches only provisions of the same quotation, or external ones. A reference in the provision that opens it reaches only external ones. | Tests check which provisions and words are quoted, and that a reference does reach the quoted provision that it names. One that's taken for the bill's, as in a tie, can reach the bill. |
| 12 | Items pair only if their addresses, which hold their Parts, are the same. The item before or after another is in the same Part. | Tests check which schedules are addressed by Part, which Part each item is put in, and which one a reference reaches. |

Two things are checked on every run instead. No two provisions of a version may get the same address, and the search
for the nesting has to find some way to read the labels. If either failed, the command would stop with a panic.

## What's only tested
Everything in that last column is only tested. So are dividing the text into provisions, finding where quotations end
(rule 2), pairing and sorting definitions (rule 9), and choosing the language that a quotation is read in (rule 11).
There are written cases for each, and these wider tests:
- Definitions are written in random orders, places and widths, with some left out of either version. Each
  has to have one row, and be missing exactly where it was left out, unless it's marked.
- Bills are built from the usual amending formulas, and only what they quote may be read as quoted. Quoted
  words of any shape have to stay with their opening provision, and never reach the bill. A mention has to
  count unless it's only where an "and" or an "or" is moved.
- A generated bill that's quoted for one version has to give the same outline as when it's quoted in
  translation. Definitions quoted that way are shuffled and left out too. A jumble that names no version has
  to read the same with the older tables.
- The ends of quotations are compared with a model that tries every way to divide nine labels.
- Any of a quoted run of decimals are left out of either version, at each level, and just those may be missing.
- Schedules are drawn with any items in each Part. An item has to be missing exactly where its own Part lacks it,
  and a reference has to reach just the Part that it names.
- A jumbled schedule has to be divided alike whether an item starts with a capital, a digit or a bracket.
- Titles are drawn with each joining word, and "as the case may be" at each place where it may stand.
- Jumbles of all kinds of line have to give a row for each provision that was found.
- The nesting is compared with a model that has its own weights and tries every reading.
- Generated bills are wrapped at random widths, and have to be read as they were built. They have all
  six levels, inserted and wordless provisions, ambiguous labels, headings, closing words, and
  references that are relative, external or across parents, or ranges that repeat their word.
- Those bills have to give the same outline with a line for several provisions as with a line for each.
- Those bills also have to read the same with any kind of line break, and with invisible characters.
- A list of references has to reach the same places with descriptions in it or an amount after it.
- A list's later label is tried at each level, under each level's word.
- Files that mix the two languages are given in both orders, to check which is refused as swapped.
- Each built-in phrase is tried in a sentence.
- Bills with random faults go through the whole command, with and without `--problems`, to check the
  outline's rows, problems and counts, and the exit code.
- A bill of 90,000 provisions goes through the built program, in a few seconds. So does one with 10,000
  each of definitions, quotations and items, and one with as many marked definitions and names for a schedule.
  Another has 30,000 quotations for one version, and another 20,000 Parts.

## Limits
"The versions agree" is only about the labels above and the references to them. Each subject below has up to two lists:
- **Can give a false "The versions agree".** A real fault can pass here, so reword the text or check it by eye. Some
  of these can also give a correct bill a problem.
- **Gives a false problem.** A correct bill gets a problem or is refused, so you'll notice. These would only hide a
  fault by coincidence.

### Labels and lines
**Can give a false "The versions agree":**
- The headings of Parts and Divisions aren't compared, and nor is a mention of a whole one. "Part 1 applies" agrees
  with "La partie 2 s’applique".
- A decimal that both versions skip, as in 3.1, 3.3, isn't a gap.
- A line isn't read as several provisions if it repeats their parent, has words outside its brackets, or has a line
  break among its labels. "4 (1) to 4 (3) [Repealed]" is only 4(1), so leave out the second 4.
- After "(h) x;", the line "(i) to (iii) [Repealed]" stands for 53 paragraphs, in silence, since (iii) can be a letter
  too. If you mean subparagraphs, end (h) with a colon.
- An item that ends with "paragraph 1(a) or", with no comma before the "or", swallows the next item as more of the
  reference. It does so even if ", as the case may be," follows. Write "paragraph 1(a), or" or "paragraph 1(a); or".
- A line that ends with "that section" or "autres articles" swallows the next section or item. Put a blank line after it.
- A cover page's "70 Elizabeth II" may start a section, which can swallow the real ones below it. Leave that page out.

**Gives a false problem:**
- A wrapped line that starts with "2 January" may start section 2, and one that starts with "(30) days" is a
  subsection. Keep the number on the line above.
- Under "subsections (1),", a line that's only "(2) or, as the case may be," is a provision. Keep the (2) on the line above.
- A heading such as "2027 Taxation Year" is section 2027. Write "Taxation Year 2027".
- In double-spaced text, each blank line ends a sentence, so wrapped words may become a heading, closing words or a
  provision. Use single spacing within a provision.
- If each of a formula's variables has a list, the second list's labels are called repeats. Go on with (c) and (d), or
  check it by eye.
- The lists in a bill's summary are provisions, and the second's labels are called repeats. Leave the summary out.
- After an item that has no comma or semicolon, closing words and their references are that item's. End the item with
  a comma.
- If an indented paragraph wraps after a comma, onto a line with a smaller indent, the rest is closing words, even if
  the list goes on. Indent all of its lines alike.

### References
**Can give a false "The versions agree":**
- A mention isn't read if its words aren't in the table of phrases, as with "s. 5", "those sections", "dudit
  paragraphe" or the 3 of "sections 1 and 2, as well as 3". Use the table's words, or add yours to a copy of it.
- "l’article premier" isn't read. Write "l’article 1".
- The order of one provision's references isn't compared. "section 1 overrides section 2" agrees with its reverse.
- A heading's references merge with its provision's. So a heading that cites 1 over words that cite 2 agrees with the
  reverse.
- A list's labels aren't read after other words between commas, as in "(1) or, where needed, (2)". Nor are they after
  an "as the case may be" that lacks a comma or comes before the "or". Put those words after the list.
- A later label that's outside the kind that its list names isn't read, if it's a section number or has no outer label
  to replace. Examples are the 2 of "paragraph 1(a) or 2", and the (2) of "paragraph (a) or (2)".
- "from section 1 to this section", where one end has no label, is two references, so nothing between them is compared.
  So is "from section 1 of the Code to section 3 of the Code".
- In "subsection (1) or subsection (2) of section 1", the (1) is looked for in the section where it stands. Write
  "subsection 1(1) or (2)".

**Gives a false problem:**
- "subject to section 1, 3 members" reaches section 3. Write "three members".
- "l’article 1 a 5 membres" and "prévue à l’article 1 à 5 millions" are the range from 1 to 5. Write "cinq".
- "l’application de l’article 1 à l’article 3" is the range from 1 to 3. Write "l’application à l’article 3 de
  l’article 1".
- In "subparagraph (b)(i) or (c)", the (c) is a numeral, and so is (d), (l) or (m). Write "or paragraph (c)".
- "Division 2" and its French, "la section 2", are each a reference in the other language. So the files may be refused
  as swapped, and accepted in the wrong order. Write "the second Division" and "la deuxième section".

### References to other Acts
**Can give a false "The versions agree":**
- Only the labels in such a reference are compared, and not the Act's title or a term that it defines.
- A paragraph isn't tied to its definition. "(a) of the definition bee in section 2" and "(b) of the definition hive
  in section 3" agree with a version that exchanges (a) and (b). Cite them in separate provisions.
- A reference reaches the bill if the table doesn't cover its title, as with "the Export Tariff" or "the Trading with
  the Enemy Act". Add the whole title to the `title` line in a copy of the table.
- "section 1 of the English and French versions of the Act" reaches the bill. Write "section 1 of the Act".
- A reference reaches the bill if its title doesn't follow its labels, as with "(a) section 1" under "The following
  provisions of the Code apply:". Write "(a) section 1 of the Code".
- In "le paragraphe 2 de l’article 5 de la Convention", the 2 is the bill's section. Write "le paragraphe (2)".
- In "may waive section 99, and section 7 of the Code does not apply", both are the Code's, so a broken 99 passes.
  Write "section 99 of this Act", or use a semicolon.

**Gives a false problem:**
- Only one language's table has the words of "Article 5 of the Convention", "Annex 2 of the Agreement" or "de ladite
  loi". Add them to a copy of the other table, as `section`, `schedule` or `filler`.

### Definitions
**Can give a false "The versions agree":**
- If the opening words have no break, the definitions are just the provision's words.
- If the first definition needs no partner, the opening words run to the first blank line. With no blank line, any of
  them past the first break are read as the definition's, and aren't compared. So put a blank line above it. In a
  quotation for one version, that helps too if both files start with the same definition.
- An entry with no bracketed term, such as "drone [Repealed]", isn't a definition. Between two definitions it's read
  as the start of the second, which then has no partner. If the second needs none, the entry passes with it, even if
  the other version lacks it. Give each entry its bracketed term.
- A definition is lost if its bracketed term spells a Roman numeral, as "(mix)" and "(dix)" do. That's silent if the
  other version has none. Write "(“mix”)".
- The terms aren't read in "the definitions drone and zone in section 2", or in "the definition drone" with no section.
  "paragraph (z) of the definition drone" is then external, even if the bill defines it, so add "in section 2".

**Gives a false problem:**
- A reference is broken if its term is defined within a sentence, as in "In this section, bee means". Start the
  definition on its own line, and end it with its bracketed term.
- In "the definition drone doesn't apply in section 5", all up to "in" is the term, so it's broken. Put the term in
  quotation marks.
- If a definition starts with a number, and has a wrapped line that starts with another, its first number starts a
  section. Keep the second number on the line above.
- A wrapped line that follows a comma and ends with ". (See Form 2)" is a definition. Wrap somewhere else.

### Amendments and quotations
**Can give a false "The versions agree":**
- A tie at a decimal goes to the quotation. So if section 6 quotes a 6.1, or only a title, the bill's own next decimal
  is read as quoted too, and its broken references pass as external. Give that one a whole number.
- For the same reason, if section 6 quotes only a name for a schedule, the bill's own 6.1 is read as quoted.
- A tie at a whole label goes to the bill, even if the other version quotes that label. If subsection (2) quotes (2)
  and (3) and no other (3) follows, (3) is the bill's, and its references reach the bill. And if section 1 quotes a
  section 2 and the bill skips its own, the bill's section 3 is read as quoted. Give such an amendment a section of
  its own.
- In "When section 1 of this Act comes into force, … is replaced by the following:", section 1 is external. So it can
  be exchanged with the other Act's section. Put the condition in a subsection of its own.
- An item that's quoted for another Act's schedule isn't seen if it starts with a digit or a bracket, unless the
  amendment is in a schedule too. Put a blank line above it.
- Nothing checks that both files name the same version, or that their copies of a quotation have the same words.
- Where both files quote for one version, a marked definition whose term is only a pair of quotation marks can pair
  with a different marked one.

**Gives a false problem:**
- A tie at a whole label in just one version unpairs that label, against rule 2. That happens to (2), when (1) quotes
  (1.1) and (2) and one version lacks (1.1). It happens to the (2) of 6.1, when 6(1) quotes 6.1 and 6.2 and one version
  lacks 6.2. Inside a quoted parent, it can take later decimals with it.
- If one version quotes (h.1) and (i), and the other only (i), that (i) is a numeral. So each version is said to lack
  the other's. Quote (h.1) from a provision of its own.
- "by adding" alone, as in "(a) by adding the following:", opens no quotation, since calculations say it too. Its
  French, "par adjonction", does. Add the line `amends: by adding` to a copy of the English table, and pass that with
  `--english-phrases`.
- "and by replacing paragraph (c) with the following:" opens no quotation. Nor does "is enacted as follows:" or "is to
  be read as follows:". Add such words to a copy of the table, as `amends`.
- "and by adding:" may open a quotation in a calculation. Write "and then adding:".
- If an amendment quotes nothing, its references are looked for in the bill, and may be called broken. Examples are "is
  renumbered as subsection 20(1)", "by repealing section 20", and a list of the provisions where a word is replaced. Add
  "of the Act" to each reference.
- If the versions word an amendment as different operations, such as adding after (b) and replacing (c), its references
  are reported as different. Use the same operation in both, or check it by eye.
- Quoted words end at a blank line. If a quoted heading has one inside it, the rest is the heading of the bill's next
  provision.
- If "The French version of the Act is amended" is above the paragraph that opens the quotation, the quotation is read in
  each file's own language. Name the version in that paragraph.
- In a quotation for one version, "U.S. person" is called a repeat of "U.S. account". So is "zone B" of "zone A", and
  "Class B licence" of "Class A licence" if a comma follows. Put the terms in quotation marks.
- Quotations don't nest, so a quotation within one is more of the same, and may be out of sequence. A version that it
  names changes nothing.
- A quoted SCHEDULE is the bill's own, though in the French file it's only a word, as ANNEXE is in the English.
- A quoted Part that starts again at 1 is taken for the schedule's own, if the amendment is in a schedule and the heading
  isn't straight after its colon. Quote each such Part from an item of its own.
- The search for the ends of quotations follows only the 16 best readings at a time, so it may miss the true one.

### Schedules
**Can give a false "The versions agree":**
- A schedule with a letter, such as SCHEDULE A, isn't read as a schedule. Give it a number.
- An item isn't seen if it starts with a small letter or exactly three digits, as in "2 100 mg tablets", straight after
  one that has a capital and no period. Nor is one whose number goes back or jumps by more than 5. That may happen
  under DIVISION 2, PART A, "Part 2" or "PART 2 — METALS", which aren't Parts' headings. Put a blank line above the
  item, and PART 2 on a line of its own.
- The Part that an item is in isn't compared, if the schedule is another Act's or doesn't start again at 1.
- "this item" and a bare "item 2" aren't references, though the French "article" is. Write "item 2 of this Schedule".
- No item is reached by "item 1 of this Part", "item 1 in Part 2 of the schedule", or "item 1 of Part 2" with no schedule
  straight after it. The French "article 1" is then the bill's section. Write "item 1 of Part 2 of the schedule".

**Gives a false problem:**
- "item 2 of this Schedule" names no Part, even inside one. So where items are addressed by Part, it's broken unless
  there's an item 2 above the first Part. Write "item 2 of Part 1 of this Schedule".
- Punctuated words, paragraphs or definitions between a later Part's heading and its first item belong to the item above
  the heading. Put them in an item.
- A wrapped line that starts with "2 1/2 kg" or "2 (two)" may start item 2. Keep the number on the line above.
- "the schedule" is a reference even if it means a timetable, unless "of" follows. Write "the schedule of flights".

### Speed
Thousands of lines that end with a colon are slow if they're all in one provision or schedule. 4,000 take about 7
seconds, and 16,000 take about two minutes.

## Reading the code
Start with [src/bills.stet](src/bills.stet), which calls each pass over a bill in order. src/review.stet then compares
the two versions, and src/outline.stet prints the result. The tests of the whole command are in src/command/, by subject.
