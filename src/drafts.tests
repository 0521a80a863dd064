// Helpers for the tests, which draft a bill whose structure and references are known, and write it
// out in either language. They use none of the program's code.

pub type Level = Int where 0 <= it <= 5
pub type Length = Int where 0 <= it <= 3

// The ways to word a reference.
pub type Form = neighbors | across | short | contained | this | that | previous | next | external

// One language uses the form, and the other names each provision in full. A range that
// `repeats_word` is written as "from section 1 to section 3".
pub data Wish { form: Form, from: u8, length: Length, is_french: Bool, repeats_word: Bool }

// The next provision is at this level if it can be. `run` repeats it, to get as far as (i) and (v).
pub data Move {
  level: Level,
  run: Length = 0,
  is_inserted: Bool = false,
  is_wordless: Bool = false,
  words: Wish,
  heading: Wish? = none,
  closing: Wish? = none,
}

pub data Count { level: Int, ordinal: Int, decimal: Int = 0 }

pub data Item { path: List<Count>, move: Move }

const numerals = "i ii iii iv v vi vii viii ix x xi xii"

pub fn Count.stem(self) -> Text? {
  stem: Text = match @level {
    2 | 4 => try "abcdefghijklmnopqrstuvwxyz".slice(@ordinal - 1, @ordinal)
    3 | 5 => try numerals.words().get(@ordinal - 1)
    else => "{@ordinal}"
  }

  if @level >= 4 { stem.upper_ascii() } else { stem }
}

pub fn Count.label(self, is_french: Bool) -> Text {
  stem = (@stem() else panic("the list is too long"))
    + if @decimal > 0 { ".{@decimal}" } else { "" }
  if @level == 0 { stem } else if @level == 2 and is_french { "{stem})" } else { "({stem})" }
}

fn count_after(path: [Count], level: Int, is_inserted: Bool) -> Count {
  latest = path.first_where(it => it.level == level) else return Count { level, ordinal: 1 }
  if is_inserted {
    Count { ..latest, decimal: latest.decimal + 1 }
  } else {
    Count { level, ordinal: latest.ordinal + 1 }
  }
}

// Returns whether a label could go on with either the letters or the numerals that `path` ends in,
// as (v) can after (u)(iv), and (i.1) after (i)(i).
pub fn fits_two_lists(path: [Count], next: Count) -> Bool {
  letters = next.level - next.level % 2
  next.level >= 2
    and path.any(it => it.level == letters + 1)
    and count_after(path, letters, next.decimal > 0).stem()
      == count_after(path, letters + 1, next.decimal > 0).stem()
}

// With `prefers_letters`, a label that fits two lists is always meant as a letter.
pub fn build(moves: [Move], prefers_letters: Bool) -> List<Item> {
  var items = List<Item>(), path = List<Count>()
  for move in moves {
    // Paragraphs may come directly under a section, which then has no subsections.
    deepest = path.last().map(it => max(it.level + 1, 2)) else 0
    var level: Int = min(move.level, deepest)
    if level == 1 and path.get(1)?.level == 2 { level = 2 }

    for _ in 0..=move.run * 2 {
      if prefers_letters and fits_two_lists(path, count_after(path, level, move.is_inserted)) {
        level -= level % 2
      }

      next = count_after(path, level, move.is_inserted)
      if next.stem() is none { break }
      path = path.filter(it => it.level < level) + [next]
      items.push(Item { path, move })
    }
  }

  items
}

pub fn Item.own(self) -> Count { @path[@path.size - 1] }

pub fn Item.name(self, is_french: Bool = false) -> Text {
  @path.map(it => it.label(is_french)).join("")
}

fn Item.parent(self) -> [Count] { @path[..@path.size - 1] }
pub fn Item.holds(self, other: Item) -> Bool { other.path.first_items(@path.size) == @path }

pub fn has_words(items: [Item], at: Int) -> Bool {
  not (items[at].move.is_wordless and items.get(at + 1) is some(next) and items[at].holds(next))
}

fn positions_where(items: [Item], is_wanted: fn(Item) -> Bool) -> List<Int> {
  List.filled_by(items.size, at => Int(at)).filter(at => is_wanted(items[at]))
}

// Replaces a provision that has no words with its children, and so on down.
pub fn worded_provisions(items: [Item], at: Int) -> List<Int> {
  if has_words(items, at) { return [at] }

  positions_where(items, it => it.parent() == items[at].path)
    .flat_map(it => worded_provisions(items, it))
}

// Returns the positions of the provisions that the words at `at` are to refer to.
pub fn targets_of(items: [Item], at: Int, wish: Wish) -> List<Int> {
  start = Int(wish.from) % items.size
  match wish.form {
    :neighbors => copy list_of(items, start).filter(it => it >= start).first_items(wish.length + 1)
    :across => {
      last = far_end(items, start, wish)
      whole = positions_where(items, it => it == items[last] or not it.holds(items[last]))
        .filter(it => start <= it <= last)
      whole.filter(inner => not whole.any(outer => items[inner].parent() == items[outer].path))
    }
    :short => [pick(list_of(items, pick(around(items, at, 5), wish.length)), wish.from)]
    :contained | :external => [start]
    :this => [pick(around(items, at, 5), wish.from)]
    :that => [start, pick(around(items, start, 3), wish.length)]
    :previous | :next => {
      own = pick(around(items, at, 2), wish.from)
      list = list_of(items, own)
      copy if wish.form == :next {
        list.filter(it => it > own).first_items(1)
      } else {
        list.filter(it => it < own).last_items(1)
      }
    }
  }
}

fn pick(positions: [Int], choice: Int) -> Int { positions[choice % positions.size] }

fn list_of(items: [Item], at: Int) -> List<Int> {
  positions_where(items, it => it.parent() == items[at].parent())
}

fn around(items: [Item], at: Int, deepest: Int) -> List<Int> {
  positions_where(items, it => it.own().level <= deepest and it.holds(items[at]))
}

// A range that crosses parents ends at the level where it began.
fn far_end(items: [Item], start: Int, wish: Wish) -> Int {
  first = items[start]
  positions_where(
    items,
    it => it.own().level == first.own().level and it.parent() != first.parent(),
  )
      .filter(it => it > start)
      .first_items(wish.length + 1)
      .last()
    else start
}

fn Item.noun(self, is_french: Bool) -> Text {
  nouns = if is_french {
    "article paragraphe alinéa sous-alinéa division subdivision"
  } else {
    "section subsection paragraph subparagraph clause subclause"
  }

  nouns.words().list()[@own().level]
}

fn Item.in_full(self, is_french: Bool) -> Text { "{@noun(is_french)} {@name(is_french)}" }

// Returns a range's wording in English and in French.
fn range_between(first: Str, last: Str, noun: Str, wish: Wish) -> (Text, Text) {
  if not wish.repeats_word {
    return ("{noun}s {first} to {last}", "{noun}s {first} à {last}")
  }

  (from, to) = match noun {
    "article" | "alinéa" => ("de l’", "à l’")
    "division" | "subdivision" => ("de la ", "à la ")
    else => ("du ", "au ")
  }

  ("all from {noun} {first} to {noun} {last}", "tout {from}{noun} {first} {to}{noun} {last}")
}

fn mention(items: [Item], at: Int, wish: Wish, is_french: Bool) -> Text {
  targets = targets_of(items, at, wish).map(it => items[it])
  first = targets.first() else return "Nil"
  last = targets[targets.size - 1]
  (noun, name, label) = (first.noun(is_french), first.name(is_french), last.own().label(is_french))
  (english, french) = match wish.form {
    :external => ("{noun} {name} of the Criminal Code", "{noun} {name} du Code criminel")
    :neighbors if wish.is_french != is_french => {
      names = targets.map(it => it.name(is_french))
      ("{noun}s {names.join(" and ")}", "{noun}s {names.join(" et ")} qui précèdent")
    }
    _ if wish.is_french != is_french => {
      names = targets.map(it => it.in_full(is_french))
      (names.join(" or "), names.join(" ou "))
    }
    :neighbors => range_between(name, label, noun, wish)
    :across => range_between(name, last.name(is_french), noun, wish)
    :short => ("{noun} {label}", "{noun} {label}")
    :contained => {
      names = items
        .filter(it => it.holds(first))
        .reversed()
        .map(it => "{it.noun(is_french)} {it.own().label(is_french)}")
      (names.join(" of "), names.join(" de "))
    }
    :this => ("this {noun}", "{if first.own().level >= 4 { "présente" } else { "présent" }} {noun}")
    :that => {
      outer = last.noun(is_french)
      ("{noun} {name} despite that {outer}", "{noun} {name} malgré le même {outer}")
    }
    :previous => ("the preceding {noun}", "{noun} précédent")
    :next => ("the next {noun}", "{noun} suivant")
  }

  if is_french { "Vu {french}" } else { "As in {english}" }
}

// Returns the provision whose closing words come just after the one at `at`, if there is one.
fn closed_after(items: [Item], at: Int) -> Int? {
  if items[at].own().level < 2 { return none }

  around(items, at, 5).last_where(owner => {
    owner < at
      and items[owner].move.closing is not none
      and has_words(items, owner)
      and items[owner + 1].own().level >= 2
      and not (items.get(at + 1) is some(next) and items[owner].holds(next))
  })
}

fn Item.heading(self) -> Wish? {
  if @own().level < 2 { @move.heading } else { none }
}

// A provision that shares its parent's line has no room for a heading.
fn starts_line(items: [Item], at: Int) -> Bool { at == 0 or has_words(items, at - 1) }

// Returns the names of all that each provision refers to, in the order of the text.
pub fn references(items: [Item]) -> List<List<Text>> {
  var wishes = List.filled(items.size, List<Wish>())
  for at, item in items {
    if starts_line(items, at) and item.heading() is some(wish) { wishes[at].push(wish) }
    if has_words(items, at) { wishes[at].push(item.move.words) }
    if closed_after(items, at) is some(owner) and items[owner].move.closing is some(wish) {
      wishes[owner].push(wish)
    }
  }

  List.filled_by(
    items.size,
    at => Set.of(wishes[at].flat_map(wish => {
      prefix = if wish.form == :external { "external " } else { "" }
      targets_of(items, at, wish).map(it => prefix + items[it].name())
    })).keys(),
  )
}

// A line may end at a space or after a hyphen.
pub fn wrapped(labels: Str, words: Str, indent: Int, width: Int) -> Text {
  margin = " ".repeat(indent)
  var text = "", line: Text = labels
  for word in words.replace("-", "- ").words() {
    if line.size + word.size > width { text.add("{margin}{replace(edit line, "")}\n") }
    line.add(if line.is_empty() or line.ends_with("-") { word } else { " {word}" })
  }

  "{text}{margin}{line}\n"
}

pub fn write(items: [Item], is_french: Bool, width: Int) -> Text {
  var text = "", labels = List<Text>(), indents = List<Int>()
  for at, item in items {
    indents.push(if starts_line(items, at) { item.path.size } else { indents[at - 1] })
    if starts_line(items, at) and item.heading() is some(wish) {
      text.add("{mention(items, at, wish, is_french)}\n")
    }

    labels.push(item.own().label(is_french))
    if not has_words(items, at) { continue }

    next_level = items.get(at + 1)?.own().level else 0
    ending = if next_level > item.own().level { ":" } else if next_level < 2 { "." } else { ";" }
    start = replace(edit labels, []).join(" ")
    words = mention(items, at, item.move.words, is_french)
    if closed_after(items, at) is some(owner) and items[owner].move.closing is some(wish) {
      text.add(wrapped(start, "{words},", indents[at], width))
      if is_french { text.add("\n") }
      text.add(wrapped("", mention(items, owner, wish, is_french) + ending, indents[owner], width))
    } else {
      text.add(wrapped(start, words + ending, indents[at], width))
    }

    // After a colon, only a blank line shows that a heading isn't more of the sentence.
    if ending == ":" and items[at + 1].heading() is not none { text.add("\n") }
  }

  text
}
