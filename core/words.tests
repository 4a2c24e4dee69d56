fn key_of(text: Str) -> Text { Word { text, width: 1, speaker: "" }.key() }

expect key_of("“Hello,”") == "hello"
expect key_of("¿QUÉ?") == "qué"
expect key_of("好。") == "好"
expect key_of("?") != key_of("!")

test "signs that change a word's meaning are part of its key" {
  text = each("we're", "-5", ".5", "3.5", "5%", "$5", "c#", "")
  expect key_of(text) == text
}

// Every character that Unicode gives this property or category.
fn chars_of(name: Str) -> List<Char> {
  ranges = unicode.property_ranges(name) else panic("Unicode has no {name}")
  var chars = List<Char>()
  for range in ranges.chunks(2) {
    for code in range[0]..=range[1] { chars.push(Char.of(u32(code)) else panic("no character")) }
  }

  chars
}

test "every script's stops, quotes and brackets leave a word the same" {
  for c in chars_of("Terminal_Punctuation") + chars_of("Close_Punctuation") {
    expect key_of("go{c}") == "go"
  }

  for c in chars_of("Open_Punctuation") { expect key_of("{c}go") == "go" }
  for c in chars_of("Quotation_Mark") { expect key_of("{c}go{c}") == "go" }
}

test "no sign of money or arithmetic is taken for punctuation" {
  for sign in chars_of("Currency_Symbol")
      + chars_of("Math_Symbol")
      + "%‰％٪#&@*/-′\u{2033}".char_list() {
    expect key_of("5{sign}") != "5" and key_of("{sign}5") != "5"
  }

  for sign in ".,–".chars { expect key_of("{sign}5") != "5" }
}
