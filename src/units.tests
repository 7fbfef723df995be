test "francs are whole numbers" {
  expect read_francs("0") == 0
  expect read_francs("1250000") == 1_250_000
  expect read_francs("1 250 000") == 1_250_000
  expect read_francs("9223372036854775807") == Int.max_value()
}

test "an amount that could be misread is refused" {
  text = each("", " ", "-5", "+5", "1.000", "1,000", "10 00", "1000 000", " 500", "5k", "1e3")
  expect read_francs(text) is none
  expect read_francs("9223372036854775808") is none
}

test "a portion is a percentage or a fraction" {
  expect Portion.read("25%") == Portion { numerator: 25, denominator: 100 }
  expect Portion.read("12.5%") == Portion { numerator: 125, denominator: 1000 }
  expect Portion.read("1/3") == Portion { numerator: 1, denominator: 3 }
}

test "a portion is printed as it was agreed" {
  text = each("0%", "25%", "12.5%", "100%", "1/3", "2/4")
  expect Portion.read(text)?.text() == text
}

test "a portion reads back as it's printed" (given: Portion) {
  expect Portion.read("{given}") == given
}

test "a portion is never more than the whole" {
  text = each("101%", "100.1%", "4/3", "1/0", "0/0", "-1%", "25", "0.25", "%", "1.%", ".5%", "1/")
  expect Portion.read(text) is none
}

test "a portion of some francs rounds down" {
  expect Portion { numerator: 1, denominator: 3 }.of_francs(101) == 33
  expect everything.of_francs(Int.max_value()) == Int.max_value()
}

test "parts read back as they're printed" (parts: Parts) { expect Parts.read("{parts}") == parts }

test "parts can be halves and quarters" {
  expect Parts.read("0.5") == Parts { hundredths: 50 }
  expect Parts.read("1.25") == Parts { hundredths: 125 }
  expect "{Parts { hundredths: 1000 }}" == "10"
  expect Parts.read(each("", "-1", "0.125", "1,5", "1000.01")) is none
}

test "a name is the same whatever its case and spacing" {
  expect Name.read("  Ndèye   FALL ")?.key() == Name.read("ndèye fall")?.key()
  expect Name.read(" Ndèye   Fall")?.text() == "Ndèye Fall"
  expect Name.read(each("", " ", "a,b", "a:b", "a=b", "a\u{1b}[2J")) is none
}
