type Tenths = Int where 1 <= it <= 1_000_000
type Hundredths = Int where 1 <= it <= 500_000
type Digit = Int where 0 <= it <= 9

test "any figure is read exactly, with either mark and with or without a 0 after it" (
  tenths: Tenths,
) {
  for mark in [".", ","] {
    for ending in ["", "0", " "] {
      expect read_tonnes("{tenths / 10}{mark}{tenths % 10}{ending}").units == tenths
    }
  }
}

test "no figure is read with any more after its mark" (
  tenths: Tenths,
  second: Digit,
  third: Digit,
) {
  for mark in [".", ","] {
    typed = "{tenths / 10}{mark}{tenths % 10}{second}"
    if second != 0 { expect read_tonnes(typed) fails :misspelled }
    for more in ["{third}", "{third}.5", "{third},5"] {
      expect read_tonnes(typed + more) fails :misspelled
    }
  }
}

test "a figure may lack the digits on one side of its mark, or be in another script's" {
  for (typed, meant) in [("2.", "2.0"), (",5", "0.5"), ("٢٫٥", "2.5"), ("２", "2.0")] {
    expect "{read_tonnes(typed)}" == meant
  }
}

test "what isn't a figure in range is told apart from one that's misspelled" {
  for typed in ["", " "] { expect read_tonnes(typed) fails :blank }
  for typed in ["0", "0,00", "-1", "100000.1"] { expect read_tonnes(typed) fails :out_of_range }
  for typed in ["lots", ".", "2 t", "1 000", "1'000", "100,000", "1,0,0", "0.05"] {
    expect read_tonnes(typed) fails :misspelled
  }
}

test "any weight is read exactly, with a point or a comma" (hundredths: Hundredths) {
  (whole, part) = (hundredths / 100, (hundredths % 100).zero_pad(2))
  for typed in ["{whole}.{part}", "{whole},{part}", " {whole}.{part} "] {
    expect read_weight(typed)?.units == hundredths
  }
}

test "a weight differs from tonnes in its zeros after a point, and in its scripts" {
  expect read_weight("21.500") == 21.5 and read_weight("21,500") is none
  for typed in ["21.500", "21,500"] { expect read_tonnes(typed) fails :misspelled }
  expect read_weight("٢١") is none and read_tonnes("٢١") == 21
}
