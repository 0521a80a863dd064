Loi concernant l’élevage des abeilles

Titre abrégé
1 Loi sur l’apiculture.

Permis
2 (1) Le ministre peut délivrer un permis à la personne qui, selon le cas :
    a) possède une ruche;
    b) loue un terrain qui est, à la fois :
        (i) clôturé,
        (ii) situé près de l’eau;
    b.1) est membre d’une coopérative;
    c) enseigne l’apiculture.

Droits
(2) La personne visée aux alinéas (1)a), b) et c) paie les droits fixés en vertu de
l’article 19 de la Loi sur la gestion des finances publiques.

Infraction
3 Commet une infraction quiconque, sans le permis visé au paragraphe 2(1) :
    a) soit déplace une ruche;
    b) soit en vend le miel.

Entrée en vigueur
4 Le paragraphe 2(2) entre en vigueur le 1er juillet 2027.
