# billcheck

Checks that the English and French versions of a bill agree. It works out the nesting from the
labels, resolves the references in each language, and prints a paired outline with its problems
marked `!`.

    stet release -o out/billcheck
    out/billcheck --problems examples/bees.en.txt examples/bees.fr.txt

```
  Provision             English                               French
!  2(2)                 16: A person described in paragraph…  16: La personne visée aux alinéas (…
       both refer to 2(1)(a), 2(1)(b), 2(1)(c), external 19
!      references differ
!        only the English reaches 2(1)(b.1), by "paragraphs (1)(a) to (c)"
! 2.1                   20: An inspector may open any hive.   (missing)
!     missing from the French

15 provisions in English, 14 in French. 2 problems found.
```

Without `--problems`, it lists every provision. Each excerpt starts with its line number. It exits
with 0 if the versions agree, 1 if there are problems, 2 if the input can't be used, and 3 if the
outline couldn't be written. A closed pipe ends it with 141.

It reports:
- a provision that one version lacks, or has in a different order
- references that reach different provisions, or one that doesn't exist
- a label that its neighbors don't settle, with both readings: `paragraph 1(i) or subparagraph 1(h)(i)`
- a label that's repeated or out of sequence

## The input
Each version is UTF-8 text, and each provision starts a line. Lines may wrap, and needn't be
indented. A line can start with several labels, as in `2 (1) The Minister`, and any label can have a
decimal, as in `(b.1)`.

| Label | English | French |
|-|-|-|
| `5` or `5.` | section | article |
| `(2)` | subsection | paragraphe |
| `(b)` or `b)` | paragraph | alinéa |
| `(iv)` | subparagraph | sous-alinéa |
| `(A)` | clause | division |
| `(I)` | subclause | subdivision |

One line can stand for several provisions, as in `2 to 4 [Repealed]` or `c) et d) [Abrogés]`. It has
only labels of one level, after any of their parents' as in `4 (1) to (3)`, and then words that are all
in square brackets. A range stands for its two
ends and each label without a decimal between them. It's refused if it runs backward, if it stands for
more than 1,000 provisions, or if its neighbors don't settle whether it's of letters or numerals.

The English comes first. The files are refused as swapped if more references are found in them with
the languages exchanged. A tie, such as a bill with no references, is checked as it was given.

The reference phrases in [phrases/](phrases/english.txt) are built in. To change them, edit a copy
and pass it with `--english-phrases FILE` or `--french-phrases FILE`. With `from` and `to` in the
table, "from section 1 to section 3" reaches what "sections 1 to 3" does. "as the case may be", "if
applicable", "selon le cas" and "le cas échéant" are passed over, with their two commas, after a word that joins a
list and before a container.

Another Act's title ends with a word such as "Act" or "Code", and may have "at", "from", "by" or "with" between two
words that have capitals. The tables also have some whole names, such as "the other Act" and "the Customs Tariff".

A table may leave out any meaning, so an older one still loads. It then does without what that meaning is
for: with no `amends` it finds no quotations, with no `alone` every definition needs a partner, and with no
`english` or `french` it doesn't see that a version is named. With no `partition` it sees no Parts, so give that
to both tables or to neither.

Three kinds of provision have their own numbering. [NOTES.md](NOTES.md) has the finer rules.

| Kind | Address | It starts | It ends |
|-|-|-|-|
| A definition | `2 "aircraft"(b)` | On a new line, after the opening words of a section or subsection, or after another definition. | With a period or semicolon and the other language's term: "a balloon. (aéronef)". |
| A quotation | `8 quoted 12.1(1)` | After a provision that ends with a colon and says, for example, "replaced by the following". | At a schedule, or where the bill's numbering resumes with the fewest faults. |
| A schedule | `Schedule 1 item 2(a)` | At a line that's only SCHEDULE or ANNEXE, and any number or Roman numeral. | At the next one. |

They're reached by "paragraph (b) of the definition aircraft in section 2", "Schedules 1 to 3", "the
schedule" and "item 2 of Schedule 1". Definitions pair by their terms, and are shown in the English order.

In a schedule, a Part's heading is a line that's only PART or PARTIE and a number or Roman numeral. If either
version's items start again at 1 in a later Part, that schedule's are addressed by Part in both, as in `Schedule Part
2 item 1`. Each Part is then numbered on its own, and has no row. "Item 1 of Part 2 of the schedule" reaches that
item. A reference that names no Part reaches only an item above the first Part, and is otherwise broken.

An item's words may start with a digit or a bracket in place of a capital, as in "2 1,4-Dioxane".

An English definition that ends with "(Version anglaise seulement)", or a French one that ends with "(French
version only)", needs no partner. It and its paragraphs show "(not needed)" in place of "(missing)". But
where both files quote for the same one version, both have to quote it.

A quotation may be only words, such as a heading or a name for another Act's schedule. They belong to the
opening provision, so their references are external. In that provision, the mention in "“and” at the end of
paragraph (a)" doesn't count, and nor does one after “or”, since French lists have no such word to move.

If the opening provision says "French version" or "English version" before its colon, and not both, the quotation
is read with that language's phrases. In the French file, the words are "version française" and "version anglaise".
Its definitions pair by their bracketed term alone, as in `1 quoted "Minister"`. In a problem, "the English" and
"the French" always mean the files. "Section 5 of the French version of the Act" reaches what "section 5 of the
Act" does, and likewise with "this Act". So both are external in a provision that opens a quotation.

Where the text can't settle a boundary:
- **Opening words** end at the first line that ends with a period, comma, colon, semicolon or long dash, or
  that has a blank line or a quotation mark after it. If the first definition only pairs from a later such
  break, they end there. With no break, the definitions are just the provision's words. If the first needs
  no partner, put a blank line above it. Otherwise any opening words past the first break are read as part of
  it, and aren't compared. In a quotation for one version, that blank line helps too if both files start with
  the same definition.
- **An entry with no bracketed term,** such as "drone [Repealed]", isn't a definition. Between two
  definitions it's read as the start of the second, which then has no partner. If the second needs none,
  the entry passes with it, even if the other version lacks it. Give each entry its bracketed term.
- **Quoted words end at a blank line.** If a quoted heading has one inside it, the rest is the heading of the
  bill's next provision.
- **A tie at a decimal goes to the quotation.** So if section 6 quotes a 6.1, or only a title, the bill's own
  next decimal is read as quoted too. Give that one a whole number.
- **Any other tie goes to the bill.** If subsection (2) quotes (2) and (3) and no other (3) follows, (3) is the
  bill's, and its references reach the bill. Give such an amendment a section of its own. A tie in just one version
  unpairs that label: (2), when (1) quotes (1.1) and (2) and one version lacks (1.1), or the (2) of 6.1, when 6(1)
  quotes 6.1 and 6.2 and one lacks 6.2. Inside a quoted parent, it can take later decimals with it. And if section 1
  quotes a section 2 and the bill skips its own, the bill's section 3 is read as quoted.
- **A quoted Part that starts again at 1** is taken for the schedule's own, if the amendment is in a schedule and
  the heading isn't straight after its colon. Quote each such Part from an item of its own.
- **Quotations don't nest,** so a quotation within one is more of the same, and may be out of sequence. A
  quoted SCHEDULE is the bill's own, though in the French file it's only a word, as ANNEXE is in the English.
  The search for their ends follows the 16 best readings at a time.

Thousands of lines that end with a colon are slow if they're all in one provision. 4,000 take about 7 seconds.

## What it doesn't check
"The versions agree" is only about the labels above and the references to them. Check these by eye:
- **Parts and Divisions.** Their headings aren't compared, and nor is a mention of a whole
  one. "Part 1 applies" agrees with "La partie 2 s’applique".
- The title of another Act, or a term that it defines. Only the labels in such a reference are compared.
- Which of another Act's definitions a paragraph is in. "(a) of the definition bee in section 2" and "(b) of the
  definition hive in section 3" agree with a version that exchanges (a) and (b). Cite them in separate provisions.
- Which Part an item is in, if the schedule is another Act's or doesn't start again at 1.
- That both files name the same version, or that their copies of a quotation have the same words.
- The terms in "the definitions drone and zone in section 2", or in "the definition drone" with no section.
  "paragraph (z) of the definition drone" is then external, even if the bill defines it, so add "in section 2".
- A schedule with a letter, such as SCHEDULE A, which isn't read as a schedule. Give it a number.
- A schedule's item that starts with a small letter or exactly three digits, as in "2 100 mg tablets", straight
  after one that has a capital and no period. Likewise one whose number goes back or jumps by more than 5, as it may
  under DIVISION 2, PART A, "Part 2" or "PART 2 — METALS", which aren't Parts' headings. Put a blank line above the
  item, and PART 2 on a line of its own.
- An item that's quoted for another Act's schedule and starts with a digit or a bracket, unless the amendment is in
  a schedule too. Put a blank line above it.
- A mention whose words aren't in the table of phrases, such as "s. 5", "those sections" or "dudit paragraphe", or
  the 3 of "sections 1 and 2, as well as 3". Use the table's words, or add yours to a copy of it.
- A list's labels after other words between commas, as in "(1) or, where needed, (2)", or after "as the case may be"
  that lacks a comma or comes before the "or". Put those words after the list.
- The order of one provision's references. "section 1 overrides section 2" agrees with its reverse.
- What's between the ends of "from section 1 to this section", where one has no label, or of "from
  section 1 of the Code to section 3 of the Code". Each is two references.
- A later label that's outside the kind that a list names, if it's a section number or has no part to
  replace: the 2 of "paragraph 1(a) or 2", and the (2) of "paragraph (a) or (2)".
- A decimal that both versions skip, as in 3.1, 3.3. That isn't a gap.
- A line for several provisions that repeats their parent, or has words outside its brackets or a line
  break among its labels. "4 (1) to 4 (3) [Repealed]" is only 4(1), so leave out the second 4.

## What it misreads
| Text | How it's read | How to reword it |
|-|-|-|
| An item that ends with "paragraph 1(a) or", with no comma before the "or", even if ", as the case may be," follows | The next item is swallowed as more of the reference, in silence if both versions do it. | "paragraph 1(a), or" or "paragraph 1(a); or" |
| "subject to section 1, 3 members" | It reaches section 3. | "section 1, three members" |
| "subsections (1)," above a line that's only "(2) or, as the case may be," | The (2) is a provision. | Keep the (2) on the line above. |
| A wrapped line that starts with "2 January", or a cover page's "70 Elizabeth II" | It may start a section. | Keep the date on the line above, and leave out the cover page. |
| "item 2 of this Schedule", inside a Part of a schedule that starts again | It names no Part, so it's broken unless there's an item 2 above the first Part. | "item 2 of Part 1 of this Schedule" |
| A definition that starts with a number, and has a wrapped line that starts with another | Its first number starts a section. | Keep the second number on the line above. |
| Double-spaced text | Each blank line ends a sentence, so wrapped words may become a heading, closing words or a provision. | Use single spacing within a provision. |
| "subsection (1) or subsection (2) of section 1" | The (1) is looked for in the section where it stands. | "subsection 1(1) or (2)" |
| "l’application de l’article 1 à l’article 3" | It's the range from 1 to 3. | "l’application à l’article 3 de l’article 1" |
| "the definition drone doesn't apply in section 5" | All up to "in" is the term, so it's broken. | Put the term in quotation marks. |
| "the schedule" for a timetable | It's a reference, unless "of" follows. | "the schedule of flights" |
| "and by adding:" in a calculation | It may open a quotation. | "and then adding:" |
| "(a) by adding the following:" | "by adding" alone opens no quotation, since calculations say it too. Its French, "par adjonction", does. | Add the line `amends: by adding` to a copy of the English table, and pass that with `--english-phrases`. |
| "The French version of the Act is amended", with the quotation opened by a paragraph below | The quotation is read in each file's own language. | Name the version in that paragraph. |
| An amendment that the versions word as different operations, such as adding after (b) and replacing (c) | Its references are reported as different. | Use the same operation in both, or check it by eye. |
| "this item" or a bare "item 2" | It isn't a reference, though the French "article" is. | "item 2 of this Schedule" |
| "subparagraph (b)(i) or (c)" | The (c) is a numeral, and so is (d), (l) or (m). | "subparagraph (b)(i) or paragraph (c)" |
| "item 1 of this Part", "item 1 in Part 2 of the schedule", or "item 1 of Part 2" with no schedule straight after it | No item is reached, and the French "article 1" is the bill's section. | "item 1 of Part 2 of the schedule" |
| Punctuated words, paragraphs or definitions between a later Part's heading and its first item | They belong to the item above the heading. | Put them in an item. |
| A wrapped line in a schedule that starts with "2 1/2 kg" or "2 (two)" | It may start item 2. | Keep the number on the line above. |
| "of the Export Tariff", "of the Trading with the Enemy Act", or another title that the table doesn't cover | The reference reaches the bill. | Add the whole title to the `title` line in a copy of the table. |
| "section 1 of the English and French versions of the Act" | It reaches the bill. | "section 1 of the Act" |
| "The following provisions of the Code apply:", above "(a) section 1" | It reaches the bill, as does any reference whose title doesn't follow its labels. | "(a) section 1 of the Code" |
| An amendment that quotes nothing, such as "is renumbered as subsection 20(1)" or "by repealing section 20" | It's looked for in the bill, and may be called broken. | Add "of the Act" to each reference. |
| "may waive section 99, and section 7 of the Code does not apply" | Both are the Code's, so a broken 99 passes. | "section 99 of this Act", or a semicolon |
| "When section 1 of this Act comes into force, … is replaced by the following:" | Section 1 is external, so it can be exchanged with the other Act's section in silence. | Put the condition in a subsection of its own. |
| "l’article 1 a 5 membres", or "prévue à l’article 1 à 5 millions" | It's the range from 1 to 5. | "cinq membres" |
| "Division 2", and its French "la section 2" | Each is a reference in the other language, so the files may be refused as swapped. | "the second Division" and "la deuxième section" |
| "is enacted as follows:", "is to be read as follows:", "Article 5 of the Convention", "Annex 2 of the Agreement" or "de ladite loi" | Only the other language's table has such words, so a correct pair gets problems. | Add them to a copy of the table, as `amends`, `section`, `schedule` or `filler`. |
| A reference to a term that's defined within a sentence, as in "In this section, bee means" | It's broken. | Start the definition on its own line, and end it with its bracketed term. |
| "U.S. account" and "U.S. person", or "zone A" and "zone B", in a quotation for one version | The second is called a repeat. | Put the terms in quotation marks. |
| A bracketed term that spells a Roman numeral, such as "(mix)" or "(dix)" | Its definition is lost, in silence if the other version has none. | "(“mix”)" |
| A wrapped line that starts with "(30) days", or that follows a comma and ends with ". (See Form 2)" | It's a subsection or a definition. | Wrap somewhere else. |
| A line that ends with "that section" or "autres articles" | It swallows the next section or item. | Put a blank line after it. |
| A quoted (h.1) and (i), where the other version quotes only (i) | That (i) is a numeral, so each version is said to lack the other's. | Quote (h.1) from a provision of its own. |
| A list for each of a formula's variables | The second list's labels are called repeats. | Go on with (c) and (d), or check it by eye. |
| The lists in a bill's summary | They're provisions, and the second's labels are called repeats. | Leave the summary out of the files. |
| A heading such as "2027 Taxation Year" | It's section 2027. | "Taxation Year 2027" |
| Closing words after an item that has no comma or semicolon | They and their references are that item's. | End the item with a comma. |
| An indented paragraph that wraps after a comma, onto a line with a smaller indent | The rest is closing words, even if the list goes on. | Indent all of its lines alike. |

## What's proved
The proofs are about a bill as it was read, and cover runs that finish. Reading it is only tested: dividing the
text into labels and words, finding its quotations, Parts and references, and pairing its definitions. So is passing each
file's labels, punctuation and references from one proved step to the next. A misread bill can still get "The
versions agree", as some of the cases above do.

The rules are numbered as in [NOTES.md](NOTES.md). An address is a provision's full label, such as 2(1)(b). A marked
definition is one that ends with "(Version anglaise seulement)" in English, or "(French version only)" in French,
unless both files quote for the same one version there.

| Rule | Proved | Only tested |
|-|-|-|
| 1 | The labels are read in a way that has the fewest faults, by the weights in NOTES.md. A label is ambiguous exactly when an equally good way reads it at another level, and it's then reported with two readings. | Which levels a label could be at. In the report, that both addresses have the right outer labels, that the first follows the other version, and that the second is one of the best readings. |
| 2 | A provision is paired with the one at the same address, whatever else either version has. | That inserting a provision leaves the others' addresses alone. In a quotation it may not, as with (h.1) and the ties above, and later pairings then shift. |
| 3 | Each label that was found becomes a provision. Each provision has one row, which holds both versions of it. It's called missing from a version exactly when it isn't there, unless it's a marked definition or a part of one. | Which definitions are marked, printing the rows, and where a row with no partner goes. |
| 4 | Two paired provisions' references are said to differ exactly when one reaches something that the other doesn't. A provision with no words of its own counts the same as all of its parts, however deep. So references that pass never reach a provision's words in only one language. | The address that a reference names, whether that's in this bill or another Act, and which provision the reference stands in. |
| 5 | Given its two ends, a range reaches everything from the first to the end of the last, and nothing else. So "(1) to (3)(a)" stops short of (3)(b). A backward range is marked as broken, and so is a reference to a provision that the bill lacks. | Reading its ends from the text, applying a container such as "of sections 3 to 5", and ranges in other Acts. |
| 6 | The versions agree exactly when they have the same provisions in the same order, no label is ambiguous, repeated or out of sequence (decimals may skip, and a Part may start at any item), and no reference that was found is broken or differs. A check exits with 0 only then. Marked definitions are the exception: they and their parts may be absent from the other version, and in a bill that has one, a label may follow a gap if the other version has it in sequence. | That such a gap only passes where the marked definition interrupts a list. Noticing that a term is defined twice, printing the verdict, and which row shows a fault in order or numbering. |
| 7 | Two files never look swapped in both orders. | Counting their references, and that the command tries both orders and refuses the one that looks swapped. |
| 8 | Unless it's refused, the range in a line such as "2 to 4 [Repealed]" stands for just its two ends and each label without a decimal between them. That's at most 1,000 provisions. | Finding such a line, reading its ends, which ranges are refused, and that the outline is the same as with a line for each. |
| 10 | A reference in a quoted provision reaches only provisions of the same quotation, or external ones. A reference in the provision that opens it reaches only external ones. | Which provisions and words are quoted. One that's taken for the bill's, as in a tie, can reach the bill. Also that a reference does reach the quoted provision that it names. |
| 12 | Items pair only if their addresses, which hold their Parts, are the same. The item before or after another is in the same Part. | Which schedules are addressed by Part, which Part each item is put in, and which one a reference reaches. |

## What's only tested
Dividing the text into provisions, finding where quotations end (rule 2), pairing and sorting definitions (rule 9),
which language a quotation is read in (rule 11), and everything in that last column. Besides
written cases:
- Definitions are written in random orders, places and widths, with some left out of either version. Each
  has to have one row, and be missing exactly where it was left out, unless it's marked.
- Bills are built from the usual amending formulas, and only what they quote may be read as quoted. Quoted
  words of any shape have to stay with their opening provision, and never reach the bill. A mention has to
  count unless it's only where an "and" or an "or" is moved.
- A generated bill that's quoted for one version has to give the same outline as when it's quoted in
  translation. Definitions quoted that way are shuffled and left out too. A jumble that names no version has
  to read the same with the older tables.
- The ends of quotations are compared with a model that tries every way to divide nine labels.
- Any of a quoted run of decimals are left out of either version, at each level, and just those may be missing.
- Schedules are drawn with any items in each Part. An item has to be missing exactly where its own Part lacks it,
  and a reference has to reach just the Part that it names.
- A jumbled schedule has to be divided alike whether an item starts with a capital, a digit or a bracket.
- Titles are drawn with each joining word, and "as the case may be" at each place where it may stand.
- Jumbles of all kinds of line have to give a row for each provision that was found.
- The nesting is compared with a model that has its own weights and tries every reading.
- Generated bills are wrapped at random widths, and have to be read as they were built. They have all
  six levels, inserted and wordless provisions, ambiguous labels, headings, closing words, and
  references that are relative, external or across parents, or ranges that repeat their word.
- They have to give the same outline with a line for several provisions as with a line for each.
- They have to read the same with any kind of line break, and with invisible characters.
- A list of references has to reach the same places with descriptions in it or an amount after it.
- A list's later label is tried at each level, under each level's word.
- Files that mix the two languages are given in both orders, to check which is refused as swapped.
- Each built-in phrase is tried in a sentence.
- Bills with random faults go through the whole command, with and without `--problems`, to check the
  outline's rows, problems and counts, and the exit code.
- A bill of 90,000 provisions goes through the built program, in a few seconds. So does one with 10,000
  each of definitions, quotations and items, and one with as many marked definitions and names for a schedule.
  Another has 30,000 quotations for one version, and another 20,000 Parts.

## What's checked at run time
That no two provisions of a version get the same address, and that the search for the nesting finds
some way to read the labels. If either failed, the command would stop with a panic.
