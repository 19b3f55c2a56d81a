// Tonnes and percentages as they're typed. A field that's tied to a number would read them by the
// device's language, in which 2,500 may be a thousand times 2.500.
import unicode
import ./fruit { Percent, Points }
import ./tonnes { Tonnage, Tonnes }

pub type Mistake = blank | misspelled | out_of_range

pub fn read_tonnes(typed: Str) -> Tonnage fails Mistake {
  Tonnage.of(Tonnes.units(read_tenths(typed))) else fail Mistake.out_of_range
}

pub fn read_percent(typed: Str) -> Percent fails Mistake {
  Percent.of(Points.units(read_tenths(typed))) else fail Mistake.out_of_range
}

type Figure = Decimal(1)

fn read_tenths(typed: Str) -> Int {
  plain = respelled(unicode.trim(typed))
  if plain.is_empty() { fail Mistake.blank }

  // `read` refuses a second decimal that isn't 0, but would take 2,500 for 2.5.
  if plain.cut('.') is (_, some(decimals)) and decimals.size > 2 { fail Mistake.misspelled }
  Figure.read(plain)?.units else fail Mistake.misspelled
}

// A phone's keypad may have only a comma, or only its own script's digits and decimal mark.
fn respelled(typed: Str) -> Text {
  var plain = ""
  for character in typed.chars {
    match unicode.digit_value(character) {
      some(digit) => plain.add("{digit}")
      none => plain.push_char(if character is ',' | '٫' { '.' } else { character })
    }
  }

  plain
}
