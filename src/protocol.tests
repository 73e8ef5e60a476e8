expect parse_slot("31/22:00-00:30/4") == (31, Slot { start: 22 * 60, length: 150, stage: 4 })
expect parse_slot("1/22:00-00:00/1") == parse_slot("1/22:00-24:00/1")
expect parse_slot("1/00:00-24:00/16") == (1, Slot { start: 0, length: 24 * 60, stage: 16 })

test "a malformed slot is refused" {
  word = each(
    "0/10:00-12:00/1",
    "32/10:00-12:00/1",
    "1/10:00-10:00/1",
    "1/24:00-02:00/1",
    "1/10:00-12:00/0",
    "1/10:00-12:00/17",
    "1/10:00/1",
    "1/10:00-12:00/1/1",
  )
  expect parse_slot(word) is none
}

test "no line makes the parser panic" (rest: List<u8>) {
  start = each(
    "",
    "LOGIN ",
    "SUBSCRIBE m 30 ",
    "TABLE a ",
    "TABLE a 1/",
    "ANNOUNCE 2027-01-07T10:00 2027-01-07T",
    "PREVIEW ",
    "STATEMENT a 2027-01-07T10:00 2027-01-07T11:00 1 ",
  )
  _ = parse(concat([start, rest])) catch _ { return }
}
