// Which corrections a viewer needs, given what they've read and the final result.

import ../../core/mistakes
import ../support/run { script }

fn needed(seen: Text, final_result: Text) -> List<Text> {
  heard = script(final_result)
  spans = mistakes.corrections_for(script(seen), heard, 0, Set.of(["uh", "um"]))
  spans.map(span => span.of(heard).map(word => word.text).join(" "))
}

// A correction has the result's words as they were given, with the word on each side.
test needed {
  "the man is guilty of it", "The man is not guilty of it." => ["is not guilty"]
  "the man is not guilty", "The man is guilty."             => ["is guilty."]
  "he is guilty", "She is guilty."                          => ["She is"]
  "meet at ten thirty a m", "Meet at 10:30am."              => ["at 10:30am."]
  "not guilty of it", "Guilty of it."                       => ["Guilty"]
  "we'll go", "Well, go."                                   => ["Well, go."]
}

// Style, speaker and stopping short need none.
test needed {
  "yes he is", "Yes, Ben: he is."         => []
  "thank you we will start", "Thank you." => []
  "no no no", "No."                       => []
  "thank you", ""                         => []
  "", ""                                  => []
}

// Those that overlap or touch become one.
test needed {
  "a b c d e f g", "a X c Y e f g" => ["a X c Y e"]
  "a b c d e f g", "a X c d Y f g" => ["a X c d Y f"]
  "a b c d e f g", "a X c d e Y g" => ["a X c", "e Y g"]
  "a b c d e f g", "a c d f g"     => ["a c d f"]
  "a b Ben: c d", "a X Ben: Y d"   => ["a X Y d"]
}

// Another speaker's word isn't a neighbor.
test needed {
  "a Ben: b Cy: c", "a Ben: X Cy: c" => ["X"]
  "a b Ben: c", "a Ben: X c"         => ["X c"]
  "a b Ben: c d", "a Ben: c d"       => ["a"]
  "a b c d", "a Ben: c d"            => ["a"]
  "a Ben: b Ana: c", "a c"           => []
  "he is not in", "Ben: he is in"    => ["is in"]
}

// Repeated and reordered words.
test needed {
  "it is very good", "it is very very good"          => ["very very good"]
  "at ten a m a new day", "at 10am a new day"        => ["at 10am a"]
  "we really should go on", "we should really go on" => ["we should really go"]
}

// A place needs none if all its old and new words are minor, or are punctuation that stands alone.
test needed {
  "so uh we go", "So, um, we go."   => []
  "so we go", "So, uh, we go."      => []
  "bonjour ana", "Bonjour -- Ana !" => []
  "so uh we go", "So now we go."    => ["So now we"]
  "so no we go", "So, uh, we go."   => ["So, uh, we"]
  "so we go", "So, uh, now we go."  => ["So, uh, now we"]
  "so uh never mind", "So, um."     => ["So, um."]
  "it is 5", "it is - 5"            => ["is - 5"]
}

// Punctuation is never matched in a word's place, and a result that ends in it may stop short.
test needed {
  "tu viens ? demain", "tu viens demain ?" => []
  "merci nous allons", "Merci !"           => []
}
