import ./world { long_voyage }

// Reads a width back, and compares it with the true one.
fn tells_width(meters: F64) -> Bool {
  (text, km) = (width_in_words(meters).replace("\u{a0}", " "), meters / 1000.0)
  if km >= 1e100 { return text == "more than a googol km" }
  if km < 1e6 { return text.size <= 12 and not text.contains("×") }

  [figures, "×", raised, "km"] = text.words().list() else return false
  var exponent: Text = raised.strip_prefix("10") else return false
  for digit, sign in ["⁰", "¹", "²", "³", "⁴", "⁵", "⁶", "⁷", "⁸", "⁹"] {
    exponent = exponent.replace(sign, "{digit}")
  }

  (told, unit) =
    ("{figures}e{exponent}".to_float() else return false, (10.0).pow(km.log10().floor()))
  figures.size == 3 and not figures.starts_with("0") and (told - km).abs() <= 0.0500001 * unit
}

test "every pan's width is short, and from a million km is right to the nearest two figures" {
  for pans_outgrown in 0..=3000 {
    expect tells_width(long_voyage(pans_outgrown, 2).pan.meters_across())
  }
}

test "any width is short and right to two figures, even if it rounds up to a power of ten" (
  fraction: u16,
) {
  for power in 0..=110 {
    for figures in [1.0, 9.94, 9.96, 1.0 + F64(fraction) / 7282.0] {
      expect tells_width(figures * (10.0).powi(power))
    }
  }
}
