import ./samples { addresses, problems }

test "a schedule runs to the next one, and its numbering starts afresh" {
  number = each("", " 1", " 2.1", " IV", " I.1")
  name = "Schedule{number}"
  expect addresses("40 A.\n  SCHEDULE{number}\n1 Ottawa\n2 Hull\n(a) east\nSCHEDULE 9\n1 B")
    == "40|{name}|{name} item 1|{name} item 2|{name} item 2(a)|Schedule 9|Schedule 9 item 1"
}

test "only the word in capitals and its number make a heading" {
  line =
    each("Schedule 1", "schedule", "SCHEDULES", "SCHEDULE 1.", "SCHEDULE OF FEES", "SCHEDULE A")
  expect addresses("1 See\n{line}\n\n2 Two.") == "1|2"
}

test "the lines before a schedule's first label are its words" {
  rest = each("", "1 Ottawa", "(a) Ottawa", "SCHEDULE 2")
  expect samples.english("1 A.\nSCHEDULE 1\n(Section 1)\n\nZones\n{rest}").passages[1].text
    == "(Section 1) Zones"
}

test "a schedule can be missing, repeated or out of sequence" {
  expect problems("1 A.\nSCHEDULE 1\nSCHEDULE 2\n1 B", "1 A.\nANNEXE 1")
    == ["Schedule 2: missing from the French", "Schedule 2 item 1: missing from the French"]
  expect problems("SCHEDULE\nSCHEDULE", "ANNEXE") == [
    "Schedule#2: the English has used this label already",
    "Schedule#2: missing from the French",
  ]
  expect problems("SCHEDULE I\nSCHEDULE III", "ANNEXE I\nANNEXE III") == [
    "Schedule III: out of sequence in the English: it comes after Schedule I",
    "Schedule III: out of sequence in the French: it comes after Schedule I",
  ]
}
