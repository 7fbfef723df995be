import ./samples { hand }

table Fisher | spelling: Str {
  plain      | "Pape"
  two_words  | "Ndèye Fall"
  loose_mark | "Nde\u{300}ye"
  apostrophe | "N'Diaye"
  curly      | "M’Baye"
  hyphen     | "Jean-Pierre"
  initial    | "M. Ŋom"
  numbered   | "Ibou (2)"
  joined     | "Ibou2"
  nickname   | "Ibou (le petit)"
  arabic     | "مُحَمَّد"
}

// A number of parts, and the ways that someone might write it.
table Written   | meant: Str | typed: Str {
  whole         | "2"        | "2"
  point         | "1.5"      | "1.5"
  comma         | "1.5"      | "1,5"
  bare_point    | "0.5"      | ".5"
  fraction      | "0.5"      | "1/2"
  one_character | "0.5"      | "½"
  percent       | "0.5"      | "50%"
  arabic        | "2"        | "٢"
  wide          | "2"        | "２"
  as_for_gear   | "2"        | "2parts"
  with_a_word   | "1.5"      | "1,5 part"
}

const separators: List<Text> = [
  ",", ", ", ",\n", ";", "\n", "\r\n", "\t", "/", "+", " & ", "|", "،", "，",
]

const marks_before_parts: List<Text> = [
  ":",
  ": ",
  ",",
  ";",
  "=",
  "*",
  "/",
  "\t",
  "：",
  " ",
  "\u{a0}",
]

test "a crew list is read as the people and parts that were meant, or not at all" (
  first: Fisher,
  second: Fisher,
  parts: Written?,
) {
  meant: List<Hand> = [hand(first.spelling), hand(second.spelling, parts?.meant else "1")]
  for separator in separators {
    for mark in marks_before_parts {
      ending = if parts is some(written) { "{mark}{written.typed}" } else { "" }
      crew = CrewList.read("{first.spelling}{separator}{second.spelling}{ending}") else continue
      expect crew.hands == meant
    }
  }
}

test "a crew list with commas and colons is always read" (first: Fisher, second: Fisher) {
  separator = each(",", " , ", ",\n", ",\u{a0}")
  expect CrewList.read("{first.spelling}:1.5{separator}{second.spelling}\n")?.hands
    == [hand(first.spelling, "1.5"), hand(second.spelling)]
}

test "a number is refused as any word of a name, even if parts follow it" (
  who: Fisher,
  number: Written,
) {
  space = each(" ", "  ", "\u{a0}", "\u{202f}")
  ending = each("", " Fall", ":1")
  expect CrewList.read("{who.spelling}{space}{number.typed}{ending}") is none
}
