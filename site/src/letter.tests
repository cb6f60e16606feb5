test "a letter runs as its first word with a direction does, or else from the left" {
  for message in ["Tea at four?", "4711!", "😀", "١٢؟", "茶 שלום", "«Чай» نعم", "\u{200e}שלום"] {
    expect (message, Letter { from: "علي", message }.direction()) == (message, :ltr)
  }

  for message in ["שלום Bo", "12 😀\n«نعم» yes", "ދިވެހި", "ߒߞߏ", "ﻻ", "𞤀𞤣", "\u{200f}Bo, שלום"] {
    expect (message, Letter { from: "Ada", message }.direction()) == (message, :rtl)
  }
}
