test "a list is sorted, with its ranges spelled out and its repeats dropped" {
  expect Amounts.read("12,5-8,2,6")?.text() == "2,5,6,7,8,12"
  expect Amounts.read("65534-65535")?.text() == "65534,65535"
  expect Caps.read("10-11,none,20,none")?.text() == "none,20,11,10"
}

test "a malformed list is refused" {
  text = each("", "1,", "-1", "3-", "5-2", "1-2-3", "65536", "1.5", " 1", "many")
  expect Amounts.read(text) is none
  expect Caps.read(text) is none
  expect Amounts.read("none") is none
}

test "no cap is looser than the highest cap" {
  expect Caps.read("65535,none")?.text() == "none,65535"
}

test "top-ups and levies make one list, with the smallest first and 0 once" {
  both = GivenLists { top_ups: Amounts.read("0,2,65535"), levies: Amounts.read("0-2,65535") }
  expect both.one_offs() == [0, -1, 2, -2, 65_535, -65_535]
  expect GivenLists { top_ups: Amounts.read("5") }.one_offs() == [5]
  expect GivenLists { levies: Amounts.read("5") }.one_offs() == [-5]
  expect GivenLists { levies: Amounts.read("0") }.one_offs() == [0]
  expect GivenLists {}.one_offs() is none
}
