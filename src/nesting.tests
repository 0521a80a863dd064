import ./labels

fn label_of(text: Str) -> Label { (labels.read(text) else panic("not a label")).label }

// Takes labels with spaces between them. A label may have its text's last punctuation after it.
fn entries_of(text: Str) -> List<Entry> {
  var entries = List<Entry>(), lead = Lead.silent
  for word in text.words() {
    entries.push(Entry { label: label_of(word), lead })
    lead = if word.ends_with(":") {
      :opens_list
    } else if word.ends_with(";") {
      :ends_item
    } else {
      :silent
    }
  }

  entries
}

fn nested(text: Str, preferred: Str = "") -> Text {
  place(entries_of(text), address => address.written() == preferred)
    .map(it => it.address.written() + (it.rival.map(rival => "|{rival.written()}") else ""))
    .join(" ")
}

test "labels nest by their level, and a level may be left out" {
  expect nested("") == ""
  expect nested("1 (1) (a) (i) (A) (I) (II) (B) (ii) (b) (2) 2 (a)")
    == "1 1(1) 1(1)(a) 1(1)(a)(i) 1(1)(a)(i)(A) 1(1)(a)(i)(A)(I) 1(1)(a)(i)(A)(II) "
      + "1(1)(a)(i)(B) 1(1)(a)(ii) 1(1)(b) 1(2) 2 2(a)"
}

test "the labels that follow settle (i)" {
  expect nested("(h) (i) (j)") == "(h) (i) (j)"
  expect nested("(h) (i) (ii)") == "(h) (h)(i) (h)(ii)"
  expect nested("(h) (i) (ii) (i) (j)") == "(h) (h)(i) (h)(ii) (i) (j)"
  expect nested("(h) (i) (i) (ii)") == "(h) (i) (i)(i) (i)(ii)"
  expect nested("(h) (i) (h.1)") == "(h) (h)(i) (h.1)"
  expect nested("(h) (i) (A) (B) (i.1) (j)") == "(h) (i) (i)(A) (i)(B) (i.1) (j)"
  expect nested("(H) (I) (II)") == "(H) (H)(I) (H)(II)"
}

test "the same goes for (v)" {
  start = "(u) (i) (ii) (iii) (iv) (v)"
  expect nested("{start} (w)").ends_with(" (u)(iv) (v) (w)")
  expect nested("{start} (vi)").ends_with(" (u)(iv) (u)(v) (u)(vi)")
  expect nested(start).ends_with(" (u)(iv) (v)|(u)(v)")
}

test "a label that nothing settles has both readings" {
  expect nested("1 (h) (i) 2") == "1 1(h) 1(i)|1(h)(i) 2"
  expect nested("1 (h) (i) 2", preferred: "1(h)(i)") == "1 1(h) 1(h)(i)|1(i) 2"
}

test "the other reading of a label is nested as its own neighbors would be" {
  expect nested("(h) (i) (i)") == "(h) (i)|(h)(i) (i)(i)|(i)"
  expect nested("(h) (i) (i.1)") == "(h) (i)|(h)(i) (i.1)|(h)(i.1)"
  expect nested("(h) (i) (i)", preferred: "(h)(i)") == "(h) (h)(i)|(i) (i)|(i)(i)"
}

test "a preference never overrides the neighbors" {
  expect nested("(h) (i) (j)", preferred: "(h)(i)") == "(h) (i) (j)"
}

test "punctuation settles what the sequence doesn't" {
  expect nested("(h); (i)") == "(h) (i)"
  expect nested("(h): (i)") == "(h) (h)(i)"
  expect nested("(g); (i)") == "(g) (i)"
  expect nested("(h); (i) (ii)") == "(h) (h)(i) (h)(ii)"
}

test "a missing label doesn't turn a letter into a numeral" {
  expect nested("(a) (c) (d)") == "(a) (c) (d)"
  expect nested("(g) (i) (j)") == "(g) (i) (j)"
  expect nested("(a) (ii) (iii)") == "(a) (a)(ii) (a)(iii)"
}

test "an inserted label isn't read as a repeat if it has a sound reading" {
  expect nested("(h); (i); (i.1): (i) (i.1); (j)") == "(h) (i) (i.1) (i.1)(i) (i.1)(i.1) (j)"
}

test "a repeated label gets its own address" {
  expect nested("1 (a) (b) (b) (i) (c)") == "1 1(a) 1(b) 1(b)#2 1(b)#2(i) 1(c)"
}

// The rest of this file compares `place` with a model that's written from NOTES.md. It shares
// neither the code's costs nor its way of reading a label.

const small_letters =
  "a b c d e f g h i j k l m n o p q r s t u v w x y z aa bb cc dd ee ff gg hh ii jj kk ll"

const small_numerals = "i ii iii iv v vi vii viii ix x xi xii xiii"

// The labels of each kind of list, from the outside in.
const stems: List<List<Text>> = [
  "1 2",
  small_letters,
  small_numerals,
  small_letters.upper_ascii(),
  small_numerals.upper_ascii(),
].map(text => text.words().map(word => "{word}"))

data Place { kind: Int, count: Int, decimal: Text = "" }

fn Place.label(self) -> Text { "({stems[@kind][@count - 1]}{@decimal})" }

// One way to read the labels so far. `open` is the latest one's place, and those around it.
data Way { open: List<Place> = [], kinds: List<Int> = [], names: List<Text> = [], cost: Int = 0 }

fn Way.nests(self, next: Place) -> Bool { @open.all(it => it.kind < next.kind) }

fn Way.then(self, next: Place, lead: Lead) -> Way {
  latest = @open.first_where(it => it.kind == next.kind)?.count else 0
  missing = next.count - latest - if next.decimal.is_empty() { 1 } else { 0 }
  goes_back =
    @open.any(it => it.kind == next.kind and (next.count, next.decimal) <= (it.count, it.decimal))
  var cost = if goes_back { 6 } else { 2 * missing }
  if latest == 0 and missing > 0 { cost += 2 }
  if lead == if @nests(next) { Lead.ends_item } else { Lead.opens_list } { cost += 3 }
  if lead == :ends_range {
    cost = if @open.last()?.kind == next.kind { 0 } else { 1_000_000 }
  }

  if lead == :opens_quotation {
    cost = if next.kind is 1 | 3 { 1 } else { 0 }
  }

  open = @open.filter(it => it.kind < next.kind) + [next]
  name = open.map(it => it.label()).join("")
  Way {
    open,
    kinds: @kinds + [next.kind],
    names: @names + [name],
    cost: @cost + if next.kind == 0 { 0 } else { cost },
  }
}

fn places_for(label: Str) -> List<Place> {
  (stem, digits) = label[1..label.size - 1].cut('.')
  decimal = digits.map(it => ".{it}") else ""
  var places = List<Place>()
  for kind, list in stems {
    if list.find_where(it => it == stem) is some(at) {
      places.push(Place { kind, count: at + 1, decimal })
    }
  }

  places
}

// Returns each way to read the labels, apart from those that cost more than `limit`.
fn ways_to_read(written: [(Text, Lead)], limit: Int) -> List<Way> {
  var ways: List<Way> = [Way {}]
  for (label, lead) in written {
    places = places_for(label)
    ways =
      ways.flat_map(way => places.map(it => way.then(it, lead))).filter(way => way.cost <= limit)
  }

  ways
}

// `place` has to choose one of the `best` ways, and show another wherever they disagree.
fn check_against(best: [Way], written: [(Text, Lead)]) {
  entries = written.map(((label, lead)) => Entry { label: label_of(label), lead })
  placements = place(entries, address => address.steps.size % 2 == 0)
  expect Set.of(placements.map(placement => placement.address)).size == entries.size

  // If the other version is well numbered in one of the best ways, that's the way that's shown.
  for way in best.filter(way => way.cost == 0 and Set.of(way.names).size == way.names.size) {
    shown = place(entries, address => way.names.has(address.written()))
    expect shown.map(it => it.address.written()) == way.names
  }

  chosen = best.first_where(way => way.kinds == placements.map(it => kind_of(it.address)))
    else panic("a worse way was chosen for {written}")
  expect placements.map(it => name_of(it.address)) == chosen.names
  for at, placement in placements {
    rivals = best.filter(way => way.kinds[at] != chosen.kinds[at])
    expect (placement.rival is none) == rivals.is_empty()
    if placement.rival is some(rival) {
      expect rivals.any(way => way.kinds[at] == kind_of(rival) and way.names[at] == name_of(rival))
    }
  }
}

fn kind_of(address: Address) -> Int {
  labels.levels[1..].find_where(it => it == address.level()) else panic("no label")
}

fn name_of(address: Address) -> Text { address.steps.map(step => step.reading.written()).join("") }

table Sample | text: Str {
  subsection | "(2)"
  g          | "(g)"
  h          | "(h)"
  inserted_h | "(h.1)"
  i          | "(i)"
  inserted_i | "(i.1)"
  second_i   | "(i.2)"
  ii         | "(ii)"
  j          | "(j)"
  iv         | "(iv)"
  u          | "(u)"
  v          | "(v)"
  big_h      | "(H)"
  big_i      | "(I)"
}

test "the search agrees with trying every way to read the labels" (drawn: List<(Sample, Lead)>) {
  written = drawn.first_items(8).map(((sample, lead)) => ("{sample.text}", lead))
  ways = ways_to_read(written, Int.max_value())
  lowest = ways.map(way => way.cost).min()
  check_against(ways.filter(way => way.cost == lowest), written)
}

// The places that could come next in a bill with no faults.
fn Way.followers(self) -> List<Place> {
  var places = List<Place>()
  for it in @open {
    places.push(Place { kind: it.kind, count: it.count + 1 })
    if it.decimal.is_empty() { places.push(Place { ..it, decimal: ".1" }) }
  }

  for kind in @open[@open.size - 1].kind + 1..stems.size { places.push(Place { kind, count: 1 }) }

  places
}

fn check_all_that_follow(way: Way, written: [(Text, Lead)], more: Int, is_punctuated: Bool) {
  check_against(ways_to_read(written, 0), written)
  if more == 0 { return }

  for next in way.followers() {
    lead: Lead = if not is_punctuated {
      :silent
    } else if way.nests(next) {
      :opens_list
    } else {
      :ends_item
    }

    check_all_that_follow(
      way.then(next, lead),
      written + [(next.label(), lead)],
      more - 1,
      is_punctuated,
    )
  }
}

// No weighing comes into this one, since only the readings that have no fault at all are allowed.
test "a well-numbered list is ambiguous exactly where it has two well-numbered readings" {
  set_time_limit(120s)

  // These stop just short of (i), (v), (x), (ii), (I) and (V).
  counts =
    each([8, 0, 0, 0], [21, 4, 0, 0], [23, 9, 0, 0], [34, 1, 0, 0], [1, 1, 8, 0], [8, 0, 21, 4])
  var way = Way {}, written = List<(Text, Lead)>()
  for at, last in counts {
    for count in 1..=last {
      next = Place { kind: at + 1, count }
      way = way.then(next, :silent)
      written.push((next.label(), :silent))
    }
  }

  check_all_that_follow(way, written, 3, each(false, true))
}
