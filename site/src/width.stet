// A pan's width, in words that stay short however large it grows.

// A no-break space keeps the unit with its number.
pub fn width_in_words(meters: F64) -> Text {
  if meters < 1.0 { return "{(meters * 100.0).to_fixed(0)}\u{a0}cm" }
  if meters < 1000.0 { return "{meters.to_fixed(1)}\u{a0}m" }
  km = meters / 1000.0
  if km < 1e6 { return "{km.to_fixed(1)}\u{a0}km" }
  if km < 1e100 { "{to_two_figures(km)}\u{a0}km" } else { "more than a googol\u{a0}km" }
}

const superscripts: List<Text> = ["⁰", "¹", "²", "³", "⁴", "⁵", "⁶", "⁷", "⁸", "⁹"]

fn to_two_figures(number: F64) -> Text {
  require number >= 100.0 and number.is_finite()

  digits = number.floor().without_exponent().cut('.').0
  rounded = ((digits[..3].to_int() else panic("those are digits")) + 5) / 10
  (tenths, power) = if rounded == 100 { (10, digits.size) } else { (rounded, digits.size - 1) }
  raised = "{power}".bytes.map(digit => superscripts[digit - '0']).join("")
  "{tenths / 10}.{tenths % 10}\u{a0}×\u{a0}10{raised}"
}

expect width_in_words(0.28) == "28\u{a0}cm"
  and width_in_words(2.14) == "2.1\u{a0}m"
  and width_in_words(1500.0) == "1.5\u{a0}km"
