# Reference phrases in French. english.txt explains each meaning.

section: article | articles
subsection: paragraphe | paragraphes
paragraph: alinéa | alinéas
subparagraph: sous-alinéa | sous-alinéas
clause: division | divisions
subclause: subdivision | subdivisions

this section: présent article
this subsection: présent paragraphe
this paragraph: présent alinéa
this subparagraph: présent sous-alinéa
this clause: présente division
this subclause: présente subdivision
that section: cet article | même article
that subsection: ce paragraphe | même paragraphe
that paragraph: cet alinéa | même alinéa
that subparagraph: ce sous-alinéa | même sous-alinéa
that clause: cette division | même division
that subclause: cette subdivision | même subdivision
previous section: article précédent | précédent article
previous subsection: paragraphe précédent | précédent paragraphe
previous paragraph: alinéa précédent | précédent alinéa
previous subparagraph: sous-alinéa précédent | précédent sous-alinéa
previous clause: division précédente | précédente division
previous subclause: subdivision précédente | précédente subdivision
next section: article suivant
next subsection: paragraphe suivant
next paragraph: alinéa suivant
next subparagraph: sous-alinéa suivant
next clause: division suivante
next subclause: subdivision suivante

list: et | ou | ni | et/ou
range: à | - | –

from: de | de la | de l' | du
to: à | à la | à l' | au

inclusive: inclusivement | inclus
qualifier: selon le cas | le cas échéant

of: de | de la | de l' | du | des

elsewhere: loi | lois | code | règlement | règlements | règles | charte | convention | accord | traité
elsewhere: annexe | définition

filler: le | la | l' | les | de | du | des | à | au | aux | ce | cet | cette | ces
filler: même | ancien | ancienne | partie | section | chapitre

title: autre loi | Tarif des douanes | Régime de pensions du Canada

here: présent | présente | présents | présentes

unit: heure | heures | jour | jours | semaine | semaines | mois | an | ans | année | années
unit: % | pour cent | $ | dollars

schedule: annexe | annexes
this schedule: présente annexe
that schedule: cette annexe | même annexe

annex: annexe
the: la | l'

part: partie | section
partition: partie

definition: définition de | définition d' | définition du terme
location: à l' | au | de l' | du | figurant à l' | figurant au | prévue à l' | prévue au
means: s'entend | désigne | signifie | comprend
alone: French version only

amends: remplacé par ce qui suit | remplacée par ce qui suit | par adjonction
amends: remplacés par ce qui suit | remplacées par ce qui suit
fragment: intertitre | intertitres | titre | passage

english: version anglaise
french: version française
