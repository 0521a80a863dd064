# billcheck

Checks that the English and French versions of a bill agree. It works out the nesting from the
labels, resolves the references in each language, and prints a paired outline with its problems
marked `!`.

    stet release -o out/billcheck
    out/billcheck --problems examples/bees.en.txt examples/bees.fr.txt

```
  Provision             English                               French
!  2(2)                 16: A person described in paragraph…  16: La personne visée aux alinéas (…
       both refer to 2(1)(a), 2(1)(b), 2(1)(c), external 19
!      references differ
!        only the English reaches 2(1)(b.1), by "paragraphs (1)(a) to (c)"
! 2.1                   20: An inspector may open any hive.   (missing)
!     missing from the French

15 provisions in English, 14 in French. 2 problems found.
```

Without `--problems`, it lists every provision. Each excerpt starts with its line number. It exits
with 0 if the versions agree, 1 if there are problems, 2 if the input can't be used, and 3 if the
outline couldn't be written.

It reports:
- a provision that one version lacks, or has in a different order
- references that reach different provisions, or one that doesn't exist
- a label that its neighbors don't settle, with both readings: `paragraph 1(i) or subparagraph 1(h)(i)`
- a label that's repeated or out of sequence

## The input
Each version is UTF-8 text, and each provision starts a line. Lines may wrap, and needn't be
indented. A line can start with several labels, as in `2 (1) The Minister`, and any label can have a
decimal, as in `(b.1)`.

| Label | English | French |
|-|-|-|
| `5` or `5.` | section | article |
| `(2)` | subsection | paragraphe |
| `(b)` or `b)` | paragraph | alinéa |
| `(iv)` | subparagraph | sous-alinéa |
| `(A)` | clause | division |
| `(I)` | subclause | subdivision |

The reference phrases in [phrases/](phrases/english.txt) are built in. To change them, edit a copy
and pass it with `--english-phrases FILE` or `--french-phrases FILE`.

Definitions, schedules and quoted amendments that start their own numbering are reported as
repeated or out of sequence. [NOTES.md](NOTES.md) has more on those, and the finer rules.

## What it doesn't check
"The versions agree" is only about the labels above and the references to them. Check these by eye:
- **Parts, Divisions and Schedules.** Their headings aren't compared, and nor is a mention of a whole
  one. "Part 1 applies" agrees with "La partie 2 s’applique".
- The title of another Act. Only the labels in such a reference are compared.
- A mention whose words aren't in the table of phrases, such as "s. 5" or "the following section".

## What's proved
These hold once the provisions and references have been read from the text:
- Every provision of either version is paired once, with the one at the same address. So an
  inserted provision can't shift any other.
- A provision is marked missing from a version exactly when it has no partner there.
- Given the provisions from a range's first to its last, expanding it reaches all of them and no
  others. It leaves out those that the last is only a part of.
- The references of two paired provisions are said to differ exactly when one reaches something that
  the other doesn't. A provision with no words of its own counts the same as all of its parts.
- The versions agree only if every provision has a partner, no label was left ambiguous, and no
  reference was found to be broken.

## What's only tested
Dividing the text into provisions, inferring the nesting and its ambiguities, finding references and
what they reach, checking the order and numbering, and printing the outline. The tests have written
cases, a comparison with trying every reading of the labels, generated bills that are wrapped at
random widths, and a bill of 90,000 provisions, which takes a few seconds. That no two provisions of
a version get the same address is checked at run time.
