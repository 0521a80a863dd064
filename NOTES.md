# Notes

## Rules that must always hold
1. A label that could be a letter or a Roman numeral is settled by its neighbors, or else I'm shown
   both readings. It's never guessed in silence.
2. A provision inserted with a decimal number never shifts the pairing of later ones. In a quoted run
   such as (1.1) to (1.4), leaving one out never unpairs the others.
3. Every provision of either version is in the outline once, and it's called missing exactly when
   the other version doesn't have it, unless it's a definition that's marked for its own version only,
   or is inside one. A mark doesn't count where both files quote for the same one version. Definitions,
   quoted provisions and schedules are provisions too.
4. References are compared by the provisions that they reach, however they're worded.
5. A range reaches everything from its first provision to its last, inserted ones included, and
   nothing else.
6. I'm told that the versions agree only when nothing is wrong.
7. Two files that are refused as swapped are never refused as swapped the other way round.
8. A line for several provisions gives the same outline as a line for each, apart from line numbers.
9. Reordering the distinct definitions of a provision, in either version, never changes what's paired
   or whether the versions agree.
10. A reference in a quotation, even one that's only words, never reaches one of the bill's own provisions.
11. A reference in a quotation for one version is found in both files, whichever language the file is in.
12. Where a schedule is addressed by Part, an item pairs only within its Part, and a reference to one Part's
    item never reaches another's.

## Other rules
These are the rules that neither SPEC.md nor README.md gives.

Labels:
- The drafting style is Canadian federal. A level may be left out, and labels such as 5A and 1° are
  ordinary text.
- A gap, a broken reference or an ambiguous label is a problem even if both versions have it.
- The reading that leaves the fewest gaps wins. A colon before a label suggests that it opens a list,
  and a semicolon that it doesn't. Indents and the style of brackets don't count.
- Faults are weighed like this: 2 for each label skipped, 2 more if a list lacks its first, 3 for
  going against the punctuation, and 6 for a label that repeats or goes back.
- A line such as "(i) to (v) [Repealed]" is settled by how its first label follows what's above, and how
  what's below follows its last. Reading its ends at different levels weighs 1,000,000. Only then is
  it checked for direction and size, so after (k), "(l) to (c)" runs backward.
- The other version never settles a label. But the outline shows an ambiguous one as the other
  version has it, or else as a letter, and ranges are expanded by that reading.
- After (z) comes (aa), then (bb).
- Decimals may run 5.1, 5.11, 5.2 or 5.9, 5.10, 5.11. 5.1 and 5.10 are different labels.
- The first section may have any number. A gap that the other version fills is reported only as the
  missing provision.
- A file with no labels is refused.

Lines:
- A number at the start of a line is a section if two of these hold: no sentence is under way; a
  capital, a quotation mark, a period or a label follows it; it's at most 5 past the last section.
- A provision that's all in square brackets, such as "[Repealed]", is a finished sentence.
- In a line for several provisions, the bracketed words may wrap or start on the next line, and a
  period, a comma or a semicolon may follow them. "2 to 2" is one provision.
- A label needs no space after its bracket or period.
- Any of Unicode's line breaks ends a line, but only LF and CR count in line numbers. Invisible
  characters are ignored, and a word may wrap at its hyphen.
- A label that finishes a reference from the line above isn't a provision. After a comma, that's only
  so if its list goes on past the label, or after ", or", if a container follows. A label that can
  open a list does so after "that paragraph". One that would only replace an outer label, as (2) after
  "paragraph (1)(a) or", is a provision if it's the next in its list.
- Unpunctuated lines above a section or subsection are its heading.
- Words after a list belong to the provision that opened it, if they follow a comma or a semicolon
  and are set off by a blank line or a smaller indent. A still smaller indent closes the list around it.
- Text before the first label is the preamble, which is shown only if it has a problem.

References:
- It doesn't matter how often a provision repeats a reference.
- A provision that has words of its own is a different place from the provisions inside it. Naming one of
  those as well counts too, so "section 1 and subsection 1(1)" differs from "section 1".
- Each version's range is expanded in that version. So the same range differs if only one version has
  a provision inside it.
- The word before a label says whether it's a letter or a numeral. Later in a list, it may also be of
  the same kind as the label before it, and the lower count wins: after "paragraph (a)(i) or", (c) is
  a paragraph and (v) a subparagraph.
- A later label in brackets that fits an outer label of the reference before it replaces that label, so
  "paragraph (1)(a) or (2)" reaches subsection (2). It may end a range too. A list that can be read
  whole without this rule is read without it.
- "from section 1 to section 3" is a range if the word for "from" comes first and doesn't lead to a
  container, and both ends use the same level's word. It's quoted from the first of those words on.
  Either end may have a container in this bill, but two different ones have to be named by labels.
- A list goes on past a description in brackets, as in "section 1 (fees) or 2". A mention inside the
  brackets is read on its own, from where it stands.
- "as the case may be" and "if applicable" are passed over even where a line ends with them, and before any
  container's "of", "to" or "in". So "section 1 or, if applicable, section 7 of the Code" are both external.
- A list goes on past a container if its next label has one too, as in "sections 1 of this Act and 9
  of the Code", unless another number or label comes between.
- A later number in a list is a section unless a unit follows it.
- "the following section" is the next one, but it's ignored in a provision that opens a quotation.
- "that section" goes back to the latest reference in the same section that names a section, as
  "subsection 5(2)" does, and "subsection (2)" and "this section" don't. Failing that, it's the section
  around the latest reference, and it's ignored if there's none. The other levels work the same way.
- A reference into another Act, or its schedules or definitions, is external. It isn't looked up, and
  a range there is compared by its ends. "paragraph (a) of sections 7 to 9" is the range from 7(a) to 9(a).
- If a title has a comma, "and", "at", "from", "by" or "with", the word that ends it needs its capital. So "section 1
  of Part II by Order under the regulations" is the bill's. So is "section 1 of Part 2 and the Customs Tariff".
- "French version of" and "English version of" are passed over wherever they stand in a reference.
- In "section 3 or section 7 of the Code", both are external. So are two schedules, or two items.
- To see whether the files are swapped, a list or a range counts as one reference, even if it's
  external or broken. A heading line such as "DIVISION 1" or "Section 1 — Droits" doesn't count.

Definitions:
- Two in the same provision pair when each starts with the term that the other ends with. Case and
  quotation marks don't count, but accents do. If there's a choice, the longest terms pair first.
- One with no partner is missing, and is named by its bracketed term. A term that either language defines
  twice in one provision is a repeated label.
- A mark such as "French version only" has to be all the words in the brackets, in any case. A marked
  definition's other faults are still reported. In the other version, those words are an ordinary term.
- Words or paragraphs after the last definition belong to the provision that holds it.
- A reference has to name the very section or subsection that holds the definition, or it's broken.
- "that section" in a definition may go back to the opening words, but never to another definition.

Quotations:
- The bill's numbering can only resume outside the opening provision.
- Of several ties over where a quotation ends, the earliest is settled first. But a decimal comes before the
  rest if it's outermost in its quotation and could follow a label of the opening provision. So if 6(1) quotes
  6.1 and 6.2, the (2) of 6.1 stays quoted too, for rule 2.
- In finding a quotation's end, section and subsection numbers are weighed too, and each weighs at most 6.
- A quotation may start at any label, whose reading with the higher count weighs 1 more.
  So one that's only (i) or (c) isn't reported as ambiguous. A gap after its first label is a problem.
- A heading may come between the colon and the first label. But if the words there end in punctuation,
  or the opening provision says "heading", "title", "portion" or "schedule", they may be all that's quoted,
  so the label may be the bill's. "Schedule" needn't be a reference for that, so "Schedule A" will do.
  A label straight after the colon is always quoted.
- A reference reaches that quotation's provision if there is one, and is otherwise external, with the
  quoted labels around it: "subsection (3)" in a quoted 12(1) is external 12(3). A range is external
  unless both of its ends are quoted. A "this section" that isn't quoted is shown as `external this section`.
- In "“and” at the end of paragraph (a)", the quotation marks may be straight or curly, double or single. The
  mention that doesn't count has to come straight after those words, though it may start with "the". A later
  "that paragraph" still goes back to it, and counts.

Quotations for one version:
- Each file goes by its own opening provision, and not by that provision's heading or parent.
- Whatever stays with the opening provision after its colon is in the quotation's language, even past a blank line.
  Its parent's closing words, the next provision's heading and a schedule's heading are in the file's language.
- If several definitions there end with the same bracketed term, those that start with the same term pair first.
  They pair in the usual way if only one file names a version, and that's its own.
- Where both files name the same version, two marked definitions pair only if they start with the same term.
- The first definition starts where the other file's copy shows that it does, or else as a marked one would.
- Two definitions are a repeated label if they start with the same term. Where capitals leave the end of that term
  in doubt, as in "agent de la Couronne Personne qui", they need the same bracketed term too.

Schedules:
- II is the same as 2 in the number of one of this bill's schedules or Parts, and it's shown as the English has it.
- The first schedule, and its first item, may have any number.
- After an item that has no capital, as in "1 apples", the next number starts an item too.
- After a line's first number, a digit or any of ( [ { counts as a capital, unless it starts a group of exactly
  three digits. But such an item only stops "3 pears" below it from being the next if an earlier item of its list has
  a real capital. Otherwise a "2 2,4-D" would hide the rest of a list in small letters, against rules 3 and 6.
- A Part's heading is in the file's language, and may have a decimal.
- Items start again if a Part's first is 1, not counting a 0.1, and any item of that schedule comes before it, even
  above the first Part. In such a schedule, each Part's first item may have any number.
- Under a later Part's heading, unpunctuated lines are its first item's heading. Other words, and any paragraphs or
  definitions, stay with the item above.
- A Part's heading is quoted if it comes straight after an amendment's colon, or if the label below it is quoted.
  For that choice, an item 1 below it leaves no fault in the bill.
- In a schedule, "section 2" is the bill's, but "subsection (2)" and "this section" are read from the item.
- Where items are addressed by Part, "the next section" and "the preceding section" stay in their Part. A range
  whose ends name different Parts reaches all between them.
- A Division in a reference is passed over.
- The schedule after "item 2 of" may be "this Schedule" or "that Schedule".
- "the schedule" is broken if there's no unnumbered one.
