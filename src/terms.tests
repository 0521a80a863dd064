test "a definition ends with a period or a semicolon, and a term in brackets" {
  term = each("aéronef", "brevet d’exploitant", "CD", "Loi (2001)")
  (open, close) = each(("", ""), ("« ", " »"), ("\"", "\""))
  expect closing("a balloon{each(". ", ";", " ; ", ".” ")}({open}{term}{close})") == term
}

test "other brackets aren't a term" {
  expect closing(each("", ")", "(zone)", "a (zone)", "a. (zone).", "a; (b)", "a. (2)", "a. ()"))
    is none
}

test "case and quotation marks don't count, but accents do" {
  expect key_of(each("« Côte d’Or »", "‘CÔTE D'OR’", "\"co\u{302}te d’or\"")) == "côte d'or"
  expect key_of("cote") != key_of("côte")
}

test "a text starts with a term only in whole words" {
  expect leading_keys("“Owner’s sub-unit” means a unit", 22)
    == ["owner's", "owner's sub-unit", "owner's sub-unit means"]
}
