// Counting a word line by line is the same as counting it in all the words shown.

part of screen

pub proof fn copies_are_of_words_shown(screen: Screen, spelling: Text?) {
  claim screen.copies(spelling) == copies(bare(screen.words_shown()), spelling)

  copies_add_up(screen.lines, spelling)
}

proof fn copies_add_up(lines: [Line], spelling: Text?) {
  claim copies(bare(lines.flat_map(line => line.speech())), spelling)
    == lines.sum(line => copies(bare(line.speech()), spelling))

  if lines.size > 0 { copies_add_up(lines[..lines.size - 1], spelling) }
}
