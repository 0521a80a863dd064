// Decides which labels are quoted from another Act, and where the bill's own numbering resumes.
import ./labels { Label, Reading }
import ./layout { Passage }
import ./nesting { OpenLists }
import ./parts
import ./prose { is_punctuated }

// Marks the labels of the quoted passages, and settles whose the words at a quotation's ends are.
pub fn mark(edit passages: List<Passage>) {
  if not passages.any(it => it.amends()) { return }

  quoted = find_quoted(passages)
  for at in 1..passages.size {
    if passages[at - 1].amends() and not quoted[at] {
      end_quoted_words(edit passages[at - 1], edit passages[at])
    } else if quoted[at - 1] {
      recover_heading(edit passages[at - 1], edit passages[at])
    } else if quoted[at] {
      keep_quoted_words(edit passages[at - 1])
    }

    if not quoted[at] { continue }

    edit passage = passages[at]
    passage.label = Label {
      readings: passage.label.readings.map(it => Reading { ..it, is_quoted: true }),
    }

    if not quoted[at - 1] { passage.lead = :opens_quotation }
  }
}

// When only words are quoted, none of them are part of the heading of the bill's next provision.
fn end_quoted_words(edit opener: Passage, edit next: Passage) {
  size = replace(edit next.heading.quoted_size, 0)
  opener.extend(next.heading.text[..size])
  next.heading.text = next.heading.text[size..].trim_start()
  recover_heading(edit opener, edit next)
}

// Words between the colon and a quoted label can't close a list of the bill's.
fn keep_quoted_words(edit opener: Passage) {
  first = opener.closings.find_where(it => it.follows == :amendment) else return
  for edit closing in opener.closings[first..] { closing.follows = :amendment }
}

// A quotation may end with a comma or a semicolon, so that the next heading was taken for closing
// words.
fn recover_heading(edit quoted: Passage, edit next: Passage) {
  closing = quoted.closings.last() else return
  if closing.follows != :list
      or is_punctuated(closing.text)
      or next.level() is not (:section | :subsection) {
    return
  }

  next.heading.text = "{closing.text} {next.heading.text}".trim_end()
  _ = quoted.closings.pop()
}

// Any earlier quotation might still be running. Following only this many of the best ways keeps a
// long bill from taking quadratic time.
const max_ways = 16

// One way to read the labels so far. Ways that have quoted the same ones have the same `rank`, and
// a lower rank wins a tie at the first label where they differ.
type Way { lists: OpenLists, score: Score, rank: Int }

// The lowest is best. A run comes before other ties, or one at the (2) of a quoted 6.1 would give
// 6.2 to the bill as well.
type Score { faults: Int = 0, run_bonus: Int = 0 }

Score is Ordered

// Returns whether a decimal is one of its quotation's outermost labels, and could also follow a
// label of the opening provision, as 6.2 could follow 6(1).
fn is_in_run(reading: Reading, lists: OpenLists) -> Bool {
  reading.is_quoted
    and not reading.insertion.is_empty()
    and not lists.latest.any(it => it.is_quoted and it.level.is_above(reading.level))
    and lists.latest.any(
      it => not it.is_quoted and it.level == reading.level and it.ordinal == reading.ordinal
    )
}

// The rank that a way had before a label, and whether it put that label where a tie wouldn't.
type Choice = (Int, Bool)

// A decimal is more often added to another Act than to the bill.
fn is_quoted_in_tie(label: Label) -> Bool { not label.readings[0].insertion.is_empty() }

fn find_quoted(passages: [Passage]) -> List<Bool> {
  var ways: List<Way> = [Way { lists: OpenLists {}, score: Score {}, rank: 0 }]
  var history = List<List<Choice>>(), is_in_definition = false
  for at, passage in passages {
    if passage.level() == :definition { is_in_definition = true }

    above = passages.get(at - 1)
    is_bound = is_in_definition
      or passage.starts_quotation
      or passage.lead == :ends_range
      or above?.text == ""
    (next, choices) = advance(ways, passage, above?.amends() == true, is_bound)
    ways = next
    history.push(choices)
    if passage.ends_definition() { is_in_definition = false }
  }

  var quoted = List.filled(passages.size, false), rank = ways[0].rank
  for at, choices in reverse history {
    quoted[at] = choices[rank].1 != is_quoted_in_tie(passages[at].label)
    rank = choices[rank].0
  }

  quoted
}

// Returns the ways past one more label, best first, and the choice that each rank now stands for. A
// quotation can't end just before a label that `is_bound`.
fn advance(
  ways: [Way],
  passage: Passage,
  follows_amendment: Bool,
  is_bound: Bool,
) -> (List<Way>, List<Choice>) {
  var reached = Map<OpenLists, (Score, Choice)>()
  for way in ways {
    is_inside = way.lists.latest.last()?.is_quoted == true
    may_quote = (is_inside or follows_amendment) and passage.level() != :schedule
    for own in passage.label.readings {
      may_resume = not may_quote or (not is_bound and is_outside_opener(own, way.lists))
      for is_quoted in [false, true] {
        if not (if is_quoted { may_quote } else { may_resume }) { continue }

        reading = Reading { ..own, is_quoted }
        starts_afresh = if is_quoted {
          not is_inside
        } else {
          passage.part_heading is not none and parts.is_first_item(own)
        }

        cost = if starts_afresh { 0 } else { way.lists.cost_with_numbers(reading, passage.lead) }
        score = Score {
          faults: way.score.faults + cost,
          run_bonus: way.score.run_bonus - if is_in_run(reading, way.lists) { 1 } else { 0 },
        }

        offer = (score, (way.rank, is_quoted != is_quoted_in_tie(passage.label)))
        edit best = reached.get_or_insert(way.lists.after(reading), offer)
        if offer < best { best = offer }
      }
    }
  }

  var kept = reached.entry_list()
  kept.sort_by(it => it.value)
  kept.truncate(max_ways)
  var choices = kept.map(it => it.value.1).sorted()
  choices.dedup()
  next = kept.map(it => Way {
    lists: it.key,
    score: it.value.0,
    rank: choices.count(other => other < it.value.1),
  })

  (next, choices)
}

fn is_outside_opener(reading: Reading, lists: OpenLists) -> Bool {
  opener = lists.latest.last_where(it => not it.is_quoted) else panic("a quotation has an opener")
  not opener.level.is_above(reading.level)
}
