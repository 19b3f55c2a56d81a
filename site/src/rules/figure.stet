// Tonnes, percentages and weights as they're typed. A field that's tied to a number would read them
// by the device's language, in which 2,500 may be a thousand times 2.500.
import unicode
import ./fruit { Grams, Percent, Points, Weight }
import ./tonnes { Tonnage, Tonnes }

pub type Mistake = blank | misspelled | out_of_range

pub fn read_tonnes(typed: Str) -> Tonnage fails Mistake {
  Tonnage.of(Tonnes.units(read_tenths(typed))) else fail Mistake.out_of_range
}

pub fn read_percent(typed: Str) -> Percent fails Mistake {
  Percent.of(Points.units(read_tenths(typed))) else fail Mistake.out_of_range
}

// Like `read_tenths`, it takes a comma for the point, and refuses 21,500. But it reads 21.500 as
// 21.5, takes only the digits 0 to 9, and doesn't say what the mistake was.
pub fn read_weight(typed: Str) -> Weight? {
  number = unicode.trim(typed)
  if number.cut(',') is (_, some(decimals)) and decimals.size > 2 { return none }
  Weight.of(try Grams.read(number.replace(",", ".")))
}

type Figure = Decimal(1)

// Unlike `read_weight`, it refuses 21.500 as well as 21,500, and takes any script's digits.
fn read_tenths(typed: Str) -> Int {
  plain = respelled(unicode.trim(typed))
  if plain.is_empty() { fail Mistake.blank }

  // `read` refuses a second decimal that isn't 0, but would take 2,500 for 2.5.
  if plain.cut('.') is (_, some(decimals)) and decimals.size > 2 { fail Mistake.misspelled }
  Figure.read(plain)?.units else fail Mistake.misspelled
}

// A phone's keypad may have only a comma, or only its own script's digits and decimal mark.
fn respelled(typed: Str) -> Text {
  var plain = ""
  for character in typed.chars {
    match unicode.digit_value(character) {
      some(digit) => plain.add("{digit}")
      none => plain.push_char(if character is ',' | '٫' { '.' } else { character })
    }
  }

  plain
}
