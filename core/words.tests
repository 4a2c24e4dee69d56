fn key_of(text: Str) -> Text { Word { text, width: 1, speaker: "" }.key() }

expect key_of("“Hello,”") == "hello"
expect key_of("¿QUÉ?") == "qué"
expect key_of("好。") == "好"
expect key_of("?") != key_of("!")

test "marks that change a word's meaning are part of its key" {
  text = each("we're", "-5", ".5", "3.5", "5%", "$5", "c#", "")
  expect key_of(text) == text
}
