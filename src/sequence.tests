import ./labels

fn reading_of(text: Str) -> Reading? { labels.read(text).map(found => found.label.readings[0]) }

fn fit_of(two_labels: Str) -> Fit {
  (previous, some(label)) = two_labels.cut(' ') else panic("expected a space")
  fit(reading_of(previous), reading_of(label) else panic("not a label"))
}

test "a list counts up from its first label, and may have insertions" {
  expect fit_of(each(" 12", " (1)", " (0.1)", "(0.1) (1)", "(a) (b)", "(z) (aa)")) == :in_sequence
  expect fit_of(each("5 5.1", "5.1 6", "5.11 5.2", "5.9 5.10", "5.1 5.1.1")) == :in_sequence
}

test "a label can come too soon or too late" {
  expect fit_of(each(" (2)", " (a.1)", "1 3", "(a) (b.1)")) == :after_gap
  expect fit_of(each("2 1", "5.1 5", "5.2 5.1", "(b) (b)")) == :out_of_order
}
