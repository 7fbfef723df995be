// The values that the bookkeeper types: money, portions, parts and names.
import unicode

// The CFA franc has no smaller unit.
pub type Francs = Int where it >= 0

// Reads plain digits. Spaces may set off the thousands, as they do on a sheet, but a point or a
// comma may not, since either can be a decimal mark.
pub fn read_francs(text: Str) -> Francs? {
  groups = text.split(' ').list()
  if groups.size > 1 {
    if not (1 <= groups[0].size <= 3) or groups[1..].any(group => group.size != 3) { return none }
  }

  Francs.of(try read_digits(text.replace(" ", "")))
}

fn read_digits(text: Str) -> Int? { Int.of(try text.to_u64()) }

// Reads a number with at most `places` digits after its point, as a count of the last place.
fn read_scaled(text: Str, places: Size) -> Int? {
  (whole, after_point) = text.cut('.')
  decimals = after_point else "0"
  if whole.is_empty() or not (1 <= decimals.size <= places) { return none }
  read_digits("{whole}{decimals.pad_end(places, '0')}")
}

pub type Denominator = Int where 1 <= it <= 1000

// A fraction of some money, from none of it to all of it. It's exact, so a third is a third.
pub data Portion { numerator: Int, denominator: Denominator } where 0 <= numerator <= denominator

pub const everything = Portion { numerator: 100, denominator: 100 }

// Whether they're as much, however they're written, as 50% and 1/2 are.
pub fn Portion.is_as_much_as(self, other: Portion) -> Bool {
  @numerator * other.denominator == other.numerator * @denominator
}

// Rounds down, so that it's never more than the portion.
pub fn Portion.of_francs(self, amount: Francs) -> Francs {
  claim result * @denominator <= amount * @numerator < (result + 1) * @denominator
  claim result <= amount

  amount.mul_div(@numerator, @denominator, :floor) else panic("a portion is at most the whole")
}

// A percentage keeps its denominator, so that it's printed as it was agreed.
pub Portion is Shown {
  fn text(self) -> Text {
    match @denominator {
      100 => "{@numerator}%"
      1000 if @numerator % 10 != 0 => "{@numerator / 10}.{@numerator % 10}%"
      else => "{@numerator}/{@denominator}"
    }
  }
}

pub Portion is FromText {
  misfit = "must be a portion from 0% to 100%, such as 25%, 12.5% or 1/3"

  fn read(text: Str) -> Portion? {
    if text.strip_suffix("%") is some(percent) {
      tenths = try read_scaled(percent, 1)
      return if tenths % 10 == 0 { portion(tenths / 10, 100) } else { portion(tenths, 1000) }
    }

    (above, below) = text.cut('/')
    portion(try read_digits(above), try read_digits(try below))
  }
}

fn portion(numerator: Int, denominator: Int) -> Portion? {
  if not (0 <= numerator <= denominator) { return none }
  Portion { numerator, denominator: try Denominator.of(denominator) }
}

pub type Hundredths = Int where 0 <= it <= 100_000

// How many parts of the catch someone has. A fisher usually has one, and an apprentice a half.
pub data Parts { hundredths: Hundredths }

pub const one_part = Parts { hundredths: 100 }

pub Parts is Shown {
  fn text(self) -> Text {
    "{@hundredths / 100}.{(@hundredths % 100).zero_pad(2)}".without_trailing_zeros()
  }
}

pub Parts is FromText {
  misfit = "must be a number of parts from 0 to 1000, such as 2 or 0.5"

  fn read(text: Str) -> Parts? {
    Parts { hundredths: try Hundredths.of(try read_scaled(text, 2)) }
  }
}

// The name of a boat, a person or a cost. The marks that it can't have are the ones that separate
// things on the command line.
pub data Name { spelling: Text }

pub Name is Shown {
  fn text(self) -> Text { @spelling }
}

pub Name is FromText {
  misfit = "must be a name, with no comma, colon or equals sign"

  fn read(text: Str) -> Name? {
    spelling = unicode.words(text).join(" ")
    if spelling.is_empty() { return none }
    if spelling.chars.any(c => c is ',' | ':' | '=' or c.is_unsafe_to_print()) { return none }
    Name { spelling }
  }
}

// The name without any characters that show as nothing, such as a zero-width space.
pub fn Name.as_it_looks(self) -> Text {
  var visible = ""
  for c in @spelling.chars {
    if not unicode.is_default_ignorable(c) { visible.push_char(c) }
  }

  visible
}

// Two names with the same key are the same name, so "AWA" can pay what "Awa" owes.
pub fn Name.key(self) -> Text { unicode.name_key(@spelling) }
