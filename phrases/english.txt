# Reference phrases in English. Each line has a meaning, a colon, and phrases with | between them.
# Case and accents don't matter.

# The word before a label, as in "paragraphs 5(2)(a) and (b)".
section: section | sections
subsection: subsection | subsections | sub-section | sub-sections
paragraph: paragraph | paragraphs
subparagraph: subparagraph | subparagraphs | sub-paragraph | sub-paragraphs
clause: clause | clauses
subclause: subclause | subclauses | sub-clause | sub-clauses

# A provision that's named without a label. Any level can follow this, that, previous or next.
this section: this section
this subsection: this subsection
this paragraph: this paragraph
this subparagraph: this subparagraph
this clause: this clause
this subclause: this subclause
that section: that section
that subsection: that subsection
that paragraph: that paragraph
that subparagraph: that subparagraph
that clause: that clause
that subclause: that subclause
previous section: preceding section | previous section
previous subsection: preceding subsection | previous subsection
previous paragraph: preceding paragraph | previous paragraph
previous subparagraph: preceding subparagraph | previous subparagraph
previous clause: preceding clause | previous clause
previous subclause: preceding subclause | previous subclause
next section: next section | following section
next subsection: next subsection | following subsection
next paragraph: next paragraph | following paragraph
next subparagraph: next subparagraph | following subparagraph
next clause: next clause | following clause
next subclause: next subclause | following subclause

# What joins labels. A comma always joins a list.
list: and | or | nor | and/or
range: to | through | - | –

# What comes before each end of a range that repeats its word, as in "from section 1 to section 3".
from: from
to: to | through | - | –

# What may follow a range without changing it.
inclusive: inclusive | inclusively

# What's passed over between two commas, after a word for `list` or before a container.
qualifier: as the case may be | if applicable

# What leads to the container, as in "paragraph (a) of subsection (2)".
of: of | of the

# A container whose provisions aren't this bill's, as in "section 5 of the Canada Evidence Act".
elsewhere: act | code | regulations | rules | charter | convention | agreement | treaty | statutes

# The same, where they can't be looked up, as in "section 5 of Schedule A".
elsewhere: schedule | definition

# What may come between "of" and such a word, apart from numbers and words with a capital.
filler: the | that | those | same | former | of | and | to | on | for | in | under | respecting
filler: chapter | ( | ) | , | ' | 's | - | –

# The same, but only between two words that have capitals, as in "the Species at Risk Act".
joint: at | from | by | with

# The whole name of such a container, where its words are too ordinary to show that by themselves.
title: other Act | Customs Tariff | Canada Pension Plan

# What shows that the container is this bill after all, as in "section 5 of this Act".
here: this | these

# A word that shows that the number before it isn't a section, as in "section 5 or 30 days".
unit: hour | hours | day | days | week | weeks | month | months | year | years | % | per cent
unit: business days | calendar days | clear days | sitting days | working days | dollars

# The word before a schedule's number, and containers as in "item 2 of this Schedule".
schedule: schedule | schedules
this schedule: this schedule
that schedule: that schedule

# The word that heads a schedule when it's in capitals, and names an unnumbered one after "the".
annex: schedule
the: the

# What shows that it's an ordinary word, as in "the schedule of fees", unless an Act follows.
subject: of

# The words of "item 2 of Part 1 of Schedule 1 to the Customs Act". What follows a word for
# `part` is passed over.
item: item | items | subitem | subitems
part: part | division
attached: to

# The word that heads a Part of a schedule when it's in capitals. In a reference, it names the item's
# Part if that schedule's items start again at 1.
partition: part

# What comes before and after the term, in "the definition aircraft in section 2".
definition: definition | definition of | definition of the term
location: in | set out in

# What follows a term where it's defined. It shows the term of a definition that has no partner.
means: means | includes | has | does not include

# What a definition ends with in place of the other language's term, if it needs no partner.
alone: Version anglaise seulement

# What a provision that ends with a colon says, if a quotation follows it.
amends: replaced by the following | amended by adding | and by adding

# What shows that such a quotation may be only words, with no label. So does a schedule's word.
fragment: heading | headings | title | portion

# What comes before a mention that doesn't count in such a provision, since French lists have no such
# word to move. Curly quotation marks are the same as straight ones.
conjunction: "and" at the end of | "or" at the end of | 'and' at the end of | 'or' at the end of

# What names one version of an Act, as in "section 5 of the French version of the Act".
english: English version
french: French version
