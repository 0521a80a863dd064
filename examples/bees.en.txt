An Act respecting the keeping of bees

Short title
1 This Act may be cited as the Beekeeping Act.

Permit
2 (1) The Minister may issue a permit to a person who
    (a) owns a hive;
    (b) rents land that is
        (i) fenced, and
        (ii) near water;
    (b.1) belongs to a cooperative; or
    (c) teaches beekeeping.

Fee
(2) A person described in paragraphs (1)(a) to (c) pays the fee set under
section 19 of the Financial Administration Act.

Inspection
2.1 An inspector may open any hive.

Offence
3 Every person who
    (a) moves a hive, or
    (b) sells honey from it,
without a permit issued under subsection 2(1) is guilty of an offence.

Coming into force
4 Subsection (2) of section 2 comes into force on July 1, 2027.
