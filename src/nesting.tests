import ./labels

fn label_of(text: Str) -> Label { (labels.read(text) else panic("not a label")).label }

// Takes labels with spaces between them. A label may have its text's last punctuation after it.
fn entries_of(text: Str) -> List<Entry> {
  var entries = List<Entry>(), lead = Lead.silent
  for word in text.words() {
    entries.push(Entry { label: label_of(word), lead })
    lead = if word.ends_with(":") {
      :opens_list
    } else if word.ends_with(";") {
      :ends_item
    } else {
      :silent
    }
  }

  entries
}

fn nested(text: Str, preferred: Str = "") -> Text {
  place(entries_of(text), address => address.written() == preferred)
    .map(it => it.address.written() + (it.rival.map(rival => "|{rival.written()}") else ""))
    .join(" ")
}

test "labels nest by their level, and a level may be left out" {
  expect nested("") == ""
  expect nested("1 (1) (a) (i) (A) (I) (II) (B) (ii) (b) (2) 2 (a)")
    == "1 1(1) 1(1)(a) 1(1)(a)(i) 1(1)(a)(i)(A) 1(1)(a)(i)(A)(I) 1(1)(a)(i)(A)(II) "
      + "1(1)(a)(i)(B) 1(1)(a)(ii) 1(1)(b) 1(2) 2 2(a)"
}

test "the labels that follow settle (i)" {
  expect nested("(h) (i) (j)") == "(h) (i) (j)"
  expect nested("(h) (i) (ii)") == "(h) (h)(i) (h)(ii)"
  expect nested("(h) (i) (ii) (i) (j)") == "(h) (h)(i) (h)(ii) (i) (j)"
  expect nested("(h) (i) (i) (ii)") == "(h) (i) (i)(i) (i)(ii)"
  expect nested("(h) (i) (h.1)") == "(h) (h)(i) (h.1)"
  expect nested("(h) (i) (A) (B) (i.1) (j)") == "(h) (i) (i)(A) (i)(B) (i.1) (j)"
  expect nested("(H) (I) (II)") == "(H) (H)(I) (H)(II)"
}

test "the same goes for (v)" {
  start = "(u) (i) (ii) (iii) (iv) (v)"
  expect nested("{start} (w)").ends_with(" (u)(iv) (v) (w)")
  expect nested("{start} (vi)").ends_with(" (u)(iv) (u)(v) (u)(vi)")
  expect nested(start).ends_with(" (u)(iv) (v)|(u)(v)")
}

test "a label that nothing settles has both readings" {
  expect nested("1 (h) (i) 2") == "1 1(h) 1(i)|1(h)(i) 2"
  expect nested("1 (h) (i) 2", preferred: "1(h)(i)") == "1 1(h) 1(h)(i)|1(i) 2"
}

test "the other reading of a label is nested as its own neighbors would be" {
  expect nested("(h) (i) (i)") == "(h) (i)|(h)(i) (i)(i)|(i)"
  expect nested("(h) (i) (i.1)") == "(h) (i)|(h)(i) (i.1)|(h)(i.1)"
  expect nested("(h) (i) (i)", preferred: "(h)(i)") == "(h) (h)(i)|(i) (i)|(i)(i)"
}

test "a preference never overrides the neighbors" {
  expect nested("(h) (i) (j)", preferred: "(h)(i)") == "(h) (i) (j)"
}

test "punctuation settles what the sequence doesn't" {
  expect nested("(h); (i)") == "(h) (i)"
  expect nested("(h): (i)") == "(h) (h)(i)"
  expect nested("(g); (i)") == "(g) (i)"
  expect nested("(h); (i) (ii)") == "(h) (h)(i) (h)(ii)"
}

test "a missing label doesn't turn a letter into a numeral" {
  expect nested("(a) (c) (d)") == "(a) (c) (d)"
  expect nested("(g) (i) (j)") == "(g) (i) (j)"
  expect nested("(a) (ii) (iii)") == "(a) (a)(ii) (a)(iii)"
}

test "a repeated label gets its own address" {
  expect nested("1 (a) (b) (b) (i) (c)") == "1 1(a) 1(b) 1(b)#2 1(b)#2(i) 1(c)"
}

table Sample | text: Str {
  subsection | "(2)"
  h          | "(h)"
  inserted_h | "(h.1)"
  i          | "(i)"
  inserted_i | "(i.1)"
  ii         | "(ii)"
  j          | "(j)"
  iv         | "(iv)"
  v          | "(v)"
  big_h      | "(H)"
  big_i      | "(I)"
}

// This checks the search, by trying every way. The cases above check the costs.
test "the search agrees with trying every way to read the labels" (drawn: List<(Sample, Lead)>) {
  entries =
    drawn.first_items(8).map(((sample, lead)) => Entry { label: label_of(sample.text), lead })
  var ways: List<(List<Level>, OpenLists, Int)> = [([], OpenLists {}, 0)]
  for entry in entries {
    ways = ways.flat_map(((levels, lists, cost)) => entry.label.readings.map(reading => {
      (levels + [reading.level], lists.after(reading), cost + lists.cost(reading, entry.lead))
    }))
  }

  lowest = ways.map(way => way.2).min()
  best = ways.filter(way => way.2 == lowest).map(way => way.0)
  placements = place(entries, address => address.steps.size % 2 == 0)
  expect best.has(placements.filter_map(placement => placement.address.level()))
  expect Set.of(placements.map(placement => placement.address)).size == entries.size
  for at, placement in placements {
    expect (placement.rival is not none) == best.any(levels => levels[at] != best[0][at])
  }
}
