# billcheck

Checks that the English and French versions of a bill agree. It works out the nesting from the
labels, resolves the references in each language, and prints a paired outline with its problems
marked `!`.

    stet release -o out/billcheck
    out/billcheck --problems examples/bees.en.txt examples/bees.fr.txt

```
  Provision             English                               French
!  2(2)                 16: A person described in paragraph…  16: La personne visée aux alinéas (…
       both refer to 2(1)(a), 2(1)(b), 2(1)(c), external 19
!      references differ
!        only the English reaches 2(1)(b.1), by "paragraphs (1)(a) to (c)"
! 2.1                   20: An inspector may open any hive.   (missing)
!     missing from the French

15 provisions in English, 14 in French. 2 problems found.
```

Without `--problems`, it lists every provision. Each excerpt starts with its line number. It exits
with 0 if the versions agree, 1 if there are problems, 2 if the input can't be used, and 3 if the
outline couldn't be written. A closed pipe ends it with 141.

It reports:
- a provision that one version lacks, or has in a different order
- references that reach different provisions, or one that doesn't exist
- a label that its neighbors don't settle, with both readings: `paragraph 1(i) or subparagraph 1(h)(i)`
- a label that's repeated or out of sequence

## The input
Each version is UTF-8 text, and each provision starts a line. Lines may wrap, and needn't be
indented. A line can start with several labels, as in `2 (1) The Minister`, and any label can have a
decimal, as in `(b.1)`.

| Label | English | French |
|-|-|-|
| `5` or `5.` | section | article |
| `(2)` | subsection | paragraphe |
| `(b)` or `b)` | paragraph | alinéa |
| `(iv)` | subparagraph | sous-alinéa |
| `(A)` | clause | division |
| `(I)` | subclause | subdivision |

One line can stand for several provisions, as in `2 to 4 [Repealed]` or `c) et d) [Abrogés]`. It has
only labels of one level, after any of their parents' as in `4 (1) to (3)`, and then words that are all
in square brackets. A range stands for its two
ends and each label without a decimal between them. It's refused if it runs backward, if it stands for
more than 1,000 provisions, or if its neighbors don't settle whether it's of letters or numerals.

The English comes first. The files are refused as swapped if more references are found in them with
the languages exchanged. A tie, such as a bill with no references, is checked as it was given.

The reference phrases in [phrases/](phrases/english.txt) are built in. To change them, edit a copy
and pass it with `--english-phrases FILE` or `--french-phrases FILE`. With `from` and `to` in the
table, "from section 1 to section 3" reaches what "sections 1 to 3" does.

A table may leave out any meaning, so an older one still loads. It then does without what that meaning is
for: with no `amends` it finds no quotations, with no `alone` every definition needs a partner, and with no
`english` or `french` it doesn't see that a version is named.

Three kinds of provision have their own numbering. [NOTES.md](NOTES.md) has the finer rules.

| Kind | Address | It starts | It ends |
|-|-|-|-|
| A definition | `2 "aircraft"(b)` | On a new line, after the opening words of a section or subsection, or after another definition. | With a period or semicolon and the other language's term: "a balloon. (aéronef)". |
| A quotation | `8 quoted 12.1(1)` | After a provision that ends with a colon and says, for example, "replaced by the following". | At a schedule, or where the bill's numbering resumes with the fewest faults. |
| A schedule | `Schedule 1 item 2(a)` | At a line that's only SCHEDULE or ANNEXE, and any number or Roman numeral. | At the next one. |

They're reached by "paragraph (b) of the definition aircraft in section 2", "Schedules 1 to 3", "the
schedule" and "item 2 of Schedule 1". Definitions pair by their terms, and are shown in the English order.

An English definition that ends with "(Version anglaise seulement)", or a French one that ends with "(French
version only)", needs no partner. It and its paragraphs show "(not needed)" in place of "(missing)".

A quotation may be only words, such as a heading or a name for another Act's schedule. They belong to the
opening provision, so their references are external. In that provision, the mention in "“and” at the end of
paragraph (a)" doesn't count, and nor does one after “or”, since French lists have no such word to move.

If the opening provision says "French version" or "English version" before its colon, and not both, the quotation
is read with that language's phrases. In the French file, the words are "version française" and "version anglaise".
Its definitions pair by their bracketed term alone, as in `1 quoted "Minister"`. In a problem, "the English" and
"the French" always mean the files. "Section 5 of the French version of the Act" reaches what "section 5 of the
Act" does, and likewise with "this Act".

Where the text can't settle a boundary:
- **Opening words** end at the first line that ends with a period, comma, colon, semicolon or long dash, or
  that has a blank line or a quotation mark after it. If the first definition only pairs from a later such
  break, they end there. With no break, the definitions are just the provision's words. If the first needs
  no partner, put a blank line above it. Otherwise any opening words past the first break are read as part of
  it, and aren't compared. In a quotation for one version, that blank line helps too if both files start with
  the same definition.
- **An entry with no bracketed term,** such as "drone [Repealed]", isn't a definition. Between two
  definitions it's read as the start of the second, which then has no partner. If the second needs none,
  the entry passes with it.
- **Quoted words end at a blank line.** If a quoted heading has one inside it, the rest is the heading of the
  bill's next provision.
- **A tie goes to the bill.** If section 1 quotes sections 1 and 2 and nothing follows, 2 is the bill's. But
  if it quotes a section 2 and the bill skips its own, the bill's section 3 is read as quoted.
- **Quotations don't nest,** so a quotation within one is more of the same, and may be out of sequence. A
  quoted SCHEDULE is the bill's own, though in the French file it's only a word, as ANNEXE is in the English.
  The search for their ends follows the 16 best readings at a time.

## What it doesn't check
"The versions agree" is only about the labels above and the references to them. Check these by eye:
- **Parts and Divisions.** Their headings aren't compared, and nor is a mention of a whole
  one. "Part 1 applies" agrees with "La partie 2 s’applique".
- The title of another Act, or a term that it defines. Only the labels in such a reference are compared.
- That both files name the same version, or that their copies of a quotation have the same words.
- The terms in "the definitions drone and zone in section 2", or in "the definition drone" with no section.
- A schedule with a letter, such as SCHEDULE A, which isn't read as a schedule.
- A schedule's item that starts with a small letter, straight after one that has a capital and no period.
- A mention whose words aren't in the table of phrases, such as "s. 5" or "those sections".
- The order of one provision's references. "section 1 overrides section 2" agrees with its reverse.
- What's between the ends of "from section 1 to this section", where one has no label, or of "from
  section 1 of the Code to section 3 of the Code". Each is two references.
- A later label that's outside the kind that a list names, if it's a section number or has no part to
  replace: the 2 of "paragraph 1(a) or 2", and the (2) of "paragraph (a) or (2)".
- A decimal that both versions skip, as in 3.1, 3.3. That isn't a gap.
- A line for several provisions that repeats their parent, or has words outside its brackets or a line
  break among its labels. "4 (1) to 4 (3) [Repealed]" is only 4(1), so leave out the second 4.

## What it misreads
| Text | How it's read | How to reword it |
|-|-|-|
| An item that ends with "paragraph 1(a) or", with no comma | The next item is swallowed as more of the reference, in silence if both versions do it. | "paragraph 1(a), or" or "paragraph 1(a); or" |
| "subject to section 1, 3 members" | It reaches section 3. | "section 1, three members" |
| A wrapped line that starts with "2 January" | It may start section 2. | Keep the date on the line above. |
| A definition that starts with a number, and has a wrapped line that starts with another | Its first number starts a section. | Keep the second number on the line above. |
| Double-spaced text | Each blank line ends a sentence, so wrapped words may become a heading, closing words or a provision. | Use single spacing within a provision. |
| "subsection (1) or subsection (2) of section 1" | The (1) is looked for in the section where it stands. | "subsection 1(1) or (2)" |
| "l’application de l’article 1 à l’article 3" | It's the range from 1 to 3. | "l’application à l’article 3 de l’article 1" |
| "the definition drone doesn't apply in section 5" | All up to "in" is the term, so it's broken. | Put the term in quotation marks. |
| "the schedule" for a timetable | It's a reference, unless "of" follows. | "the schedule of flights" |
| "and by adding:" in a calculation | It may open a quotation. | "and then adding:" |
| "(a) by adding the following:" | "by adding" alone opens no quotation, since calculations say it too. Its French, "par adjonction", does. | Add the line `amends: by adding` to a copy of the English table, and pass that with `--english-phrases`. |
| "The French version of the Act is amended", with the quotation opened by a paragraph below | The quotation is read in each file's own language. | Name the version in that paragraph. |
| An amendment that the versions word as different operations, such as adding after (b) and replacing (c) | Its references are reported as different. | Use the same operation in both, or check it by eye. |
| "this item" or a bare "item 2" | It isn't a reference, though the French "article" is. | "item 2 of this Schedule" |
| "subparagraph (b)(i) or (c)" | The (c) is a numeral, and so is (d), (l) or (m). | "subparagraph (b)(i) or paragraph (c)" |

## What's proved
The proofs are about a bill as it was read, and cover runs that finish. Reading it is only tested: dividing the
text into labels and words, finding its quotations and references, and pairing its definitions. So is passing each
file's labels, punctuation and references from one proved step to the next. A misread bill can still get "The
versions agree", and [REVIEWS.md](REVIEWS.md) has cases that do.

The rules are numbered as in [NOTES.md](NOTES.md). An address is a provision's full label, such as 2(1)(b). A marked
definition is one that ends with "(Version anglaise seulement)" in English, or "(French version only)" in French.

| Rule | Proved | Only tested |
|-|-|-|
| 1 | The labels are read in a way that has the fewest faults, by the weights in NOTES.md. A label is ambiguous exactly when an equally good way reads it at another level, and it's then reported with two readings. | Which levels a label could be at. In the report, that both addresses have the right outer labels, that the first follows the other version, and that the second is one of the best readings. |
| 2 | A provision is paired with the one at the same address, whatever else either version has. | That inserting a provision leaves the others' addresses alone. In a quotation it may not, and later pairings then shift (bug 1 in REVIEWS.md). |
| 3 | Each label that was found becomes a provision. Each provision has one row, which holds both versions of it. It's called missing from a version exactly when it isn't there, unless it's a marked definition or a part of one. | Which definitions are marked, printing the rows, and where a row with no partner goes. |
| 4 | Two paired provisions' references are said to differ exactly when one reaches something that the other doesn't. A provision with no words of its own counts the same as all of its parts, however deep. So references that pass never reach a provision's words in only one language. | The address that a reference names, whether that's in this bill or another Act, and which provision the reference stands in. |
| 5 | Given its two ends, a range reaches everything from the first to the end of the last, and nothing else. So "(1) to (3)(a)" stops short of (3)(b). A backward range is marked as broken, and so is a reference to a provision that the bill lacks. | Reading its ends from the text, applying a container such as "of sections 3 to 5", and ranges in other Acts. |
| 6 | The versions agree exactly when they have the same provisions in the same order, no label is ambiguous, repeated or out of sequence (decimals may skip), and no reference that was found is broken or differs. A check exits with 0 only then. Marked definitions are the exception: they and their parts may be absent from the other version, and in a bill that has one, a label may follow a gap if the other version has it in sequence. | That such a gap only passes where the marked definition interrupts a list. Noticing that a term is defined twice, printing the verdict, and which row shows a fault in order or numbering. |
| 7 | Two files never look swapped in both orders. | Counting their references, and that the command tries both orders and refuses the one that looks swapped. |
| 8 | Unless it's refused, the range in a line such as "2 to 4 [Repealed]" stands for just its two ends and each label without a decimal between them. That's at most 1,000 provisions. | Finding such a line, reading its ends, which ranges are refused, and that the outline is the same as with a line for each. |
| 10 | A reference in a quoted provision reaches only provisions of the same quotation, or external ones. A reference in the provision that opens it reaches only external ones. | Which provisions and words are quoted. One that's taken for the bill's, as in a tie, can reach the bill. Also that a reference does reach the quoted provision that it names. |

## What's only tested
Dividing the text into provisions, finding where quotations end, pairing and sorting definitions (rule 9),
which language a quotation is read in (rules 11 and 12), and everything in that last column. Besides
written cases:
- Definitions are written in random orders, places and widths, with some left out of either version. Each
  has to have one row, and be missing exactly where it was left out, unless it's marked.
- Bills are built from the usual amending formulas, and only what they quote may be read as quoted. Quoted
  words of any shape have to stay with their opening provision, and never reach the bill. A mention has to
  count unless it's only where an "and" or an "or" is moved.
- A generated bill that's quoted for one version has to give the same outline as when it's quoted in
  translation. Definitions quoted that way are shuffled and left out too. A jumble that names no version has
  to read the same with the older tables.
- The ends of quotations are compared with a model that tries every way to divide nine labels.
- Jumbles of all kinds of line have to give a row for each provision that was found.
- The nesting is compared with a model that has its own weights and tries every reading.
- Generated bills are wrapped at random widths, and have to be read as they were built. They have all
  six levels, inserted and wordless provisions, ambiguous labels, headings, closing words, and
  references that are relative, external or across parents, or ranges that repeat their word.
- They have to give the same outline with a line for several provisions as with a line for each.
- They have to read the same with any kind of line break, and with invisible characters.
- A list of references has to reach the same places with descriptions in it or an amount after it.
- A list's later label is tried at each level, under each level's word.
- Files that mix the two languages are given in both orders, to check which is refused as swapped.
- Each built-in phrase is tried in a sentence.
- Bills with random faults go through the whole command, with and without `--problems`, to check the
  outline's rows, problems and counts, and the exit code.
- A bill of 90,000 provisions goes through the built program, in a few seconds. So does one with 10,000
  each of definitions, quotations and items, and one with as many marked definitions and names for a schedule.
  Another has 30,000 quotations for one version.

## What's checked at run time
That no two provisions of a version get the same address, and that the search for the nesting finds
some way to read the labels. If either failed, the command would stop with a panic.
