// Writes the paired outline: a line for each provision, with its problems below it.
import printf
import unicode
import ./addresses { Address }
import ./phrases { Language }
import ./references { Flaw, Reference, Target }
import ./review { Problem, Row }
import ./versions { Provision }

const address_width = 20
const version_width = 36

fn columns(mark: Str, address: Str, english: Str, french: Str) -> Text {
  "{mark} {unicode.pad_end(address, address_width)}  {unicode.pad_end(english, version_width)}  {french}\n"
}

// The line number, and the first few words.
fn excerpt(provision: Provision?, is_missing: Bool) -> Text {
  present = provision else return if is_missing { "(missing)" } else { "(not needed)" }
  text = printf.replace_control_chars("{present.line}: {present.text}".trim_end())
  unicode.truncate(text, version_width)
}

pub fn describe(problem: Problem) -> Text {
  match problem {
    :missing_from(language) => "missing from the {language.title}"
    :ambiguous(language, shown, rival) =>
      "ambiguous in the {language.title}: {reading(shown)} or {reading(rival)}"
    :repeated(language) => "the {language.title} has used this label already"
    :misnumbered(language, some(previous)) =>
      "out of sequence in the {language.title}: it comes after {previous.written()}"
    :misnumbered(language, none) => "out of sequence in the {language.title}: it starts its list"
    :moved(other) => "comes after {other.written()} in the English, but before it in the French"
    :broken(language, wording, flaw) =>
      "the {language.title} {quoted(wording)} {describe_flaw(flaw)}"
    :references_differ(english, french) => "references differ{describe_unmatched(:english, english)}{describe_unmatched(:french, french)}"
  }
}

fn describe_flaw(flaw: Flaw) -> Text {
  match flaw {
    :no_such_provision(address) => "names {address.written()}, which that version doesn't have"
    :backward_range(first, last) => "runs backward, from {first.written()} to {last.written()}"
    :nothing_to_name => "names no provision from here"
  }
}

fn describe_unmatched(language: Language, unmatched: [Reference]) -> Text {
  unmatched
    .map(
      it => "\n  only the {language.title} reaches {listed(it.targets)}, by {quoted(it.wording)}"
    )
    .join("")
}

fn quoted(wording: Str) -> Text { "\"{printf.replace_control_chars(wording)}\"" }

fn listed(targets: [Target]) -> Text { targets.map(target => target.written()).join(", ") }

fn reading(address: Address) -> Text {
  level = address.level() else panic("the preamble has no label to be ambiguous")
  "{level.name} {address.written()}"
}

fn write_row(row: Row) -> Text {
  indent = " ".repeat(max(row.address.steps.size - 1, 0))
  mark = if row.problems.is_empty() { " " } else { "!" }
  english = excerpt(row.english, row.problems.has(:missing_from(:english)))
  french = excerpt(row.french, row.problems.has(:missing_from(:french)))
  var text = columns(mark, indent + row.address.written(), english, french)
  if not row.shared_targets.is_empty() {
    text.add("      {indent}both refer to {listed(row.shared_targets)}\n")
  }

  for problem in row.problems {
    for line in describe(problem).lines() { text.add("!     {indent}{line}\n") }
  }

  text
}

fn summary(rows: [Row]) -> Text {
  provisions = rows.filter(row => not row.address.steps.is_empty())
  english = provisions.count(row => row.english is not none).with_noun("provision", "provisions")
  french = provisions.count(row => row.french is not none)
  verdict = if review.agree(rows) {
    "The versions agree."
  } else {
    "{rows.sum(row => row.problems.size).with_noun("problem", "problems")} found."
  }

  "{english} in English, {french.with_commas()} in French. {verdict}\n"
}

pub fn write(rows: [Row], only_problems: Bool) -> Text {
  var text = ""
  for row in rows {
    is_routine = only_problems or row.address.steps.is_empty()
    if not is_routine or not row.problems.is_empty() { text.add(write_row(row)) }
  }

  if text.is_empty() { return summary(rows) }

  "{columns(" ", "Provision", "English", "French")}{text}\n{summary(rows)}"
}
