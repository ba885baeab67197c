test "a name has 1 to 24 characters after trimming, however many bytes those take" {
  expect name_from(each("", "   ", "\u{a0}\t\u{3000}", "x".repeat(25))) is none
  expect name_from("  Bib 214\u{a0}") == "Bib 214"
  name = each("x", "é", "e\u{301}", "🤸‍♀️").repeat(24)
  expect name_from(" {name} ") == name and name_from("{name}x") is none
}
