test "case and surrounding space make no difference to a call sign" {
  expect parse(each("EA8/DL1ABC", "ea8/dl1abc", " Ea8/dl1ABC\r\n")) == "EA8/DL1ABC".bytes
}

test "garbled text isn't a call sign" {
  expect parse(each("", "  ", "K1 ABC", "K1AB?", "ÖH2BH")) is none
  expect parse(['K', '1', 0xff]) is none
}
