// Counting in small letters and in small Roman numerals.

const alphabet = "abcdefghijklmnopqrstuvwxyz"

const numerals: List<(Text, Int)> = [
  ("m", 1000),
  ("cm", 900),
  ("d", 500),
  ("cd", 400),
  ("c", 100),
  ("xc", 90),
  ("l", 50),
  ("xl", 40),
  ("x", 10),
  ("ix", 9),
  ("v", 5),
  ("iv", 4),
  ("i", 1),
]

// After z, a list goes on with aa, bb and so on.
pub fn letters(ordinal: Int) -> Text {
  require ordinal >= 1

  at = (ordinal - 1) % alphabet.size
  alphabet[at..at + 1].repeat((ordinal - 1) / alphabet.size + 1)
}

pub fn from_letters(text: Str) -> Int? {
  first = try text.get(0)
  at = try alphabet.find(first)
  if text.bytes.any(letter => letter != first) { return none }

  (text.size - 1) * alphabet.size + at + 1
}

pub fn roman(ordinal: Int) -> Text {
  var text = "", left = ordinal
  for (numeral, value) in numerals {
    while left >= value {
      text.add(numeral)
      left -= value
    }
  }

  text
}

// Accepts only the usual spelling, so that "iiii" and "mild" aren't numerals.
pub fn from_roman(text: Str) -> Int? {
  var at = 0, total = 0
  for (numeral, value) in numerals {
    while text[at..].starts_with(numeral) {
      at += numeral.size
      total += value
    }
  }

  if total > 0 and roman(total) == text { total } else { none }
}

expect [1, 9, 26, 27, 35, 53].map(n => letters(n)) == ["a", "i", "z", "aa", "ii", "aaa"]
expect [1, 4, 9, 14, 49, 1994].map(n => roman(n)) == ["i", "iv", "ix", "xiv", "xlix", "mcmxciv"]

test "what's written reads back" {
  for ordinal in 1..4000 {
    expect from_letters(letters(ordinal)) == ordinal
    expect from_roman(roman(ordinal)) == ordinal
  }
}

test "other words aren't numbers" {
  expect from_roman(each("", "iiii", "vv", "il", "mild", "I", "é")) is none
  expect from_letters(each("", "ab", "A", "1", "é")) is none
}
