// Why a final result moves no frozen word, from the steps that it takes.

part of captions

proof fn copies_are_of_all_words(captioner: Captioner, spelling: Text?) {
  claim captioner.copies(spelling) == copies(bare(captioner.all_words()), spelling)

  screen.copies_are_of_words_shown(captioner.screen, spelling)
}

proof fn final_result_moves_no_word(
  first: Captioner,
  compared: Captioner,
  finished: Captioner,
  last: Captioner,
  now: Duration,
) {
  require reads_the_same(first.screen, compared.screen)
  require compared.screen.wiped == first.screen.wiped
  require every spelling: Text? { compared.copies(spelling) <= first.copies(spelling) }
  require finished.screen.scrolled == compared.screen.scrolled,
    finished.screen.lines.size == compared.screen.lines.size
  require gives_time_to_read(compared.screen, finished.screen, now),
    thaws_no_line(compared.screen, finished.screen)
  require finished.moves_no_frozen_word_of(compared)
  require gives_time_to_read(finished.screen, last.screen, now),
    leaves_frozen_lines(finished.screen, last.screen)
  require last.all_words() == finished.all_words()
  claim last.moves_no_frozen_word_of(first)

  prove every spelling: Text? {
    hops_off_no_frozen_line(
      first.screen,
      last.screen,
      spelling,
      last.copies(spelling) - first.copies(spelling),
    ) and keeps_wiped_lines(first.screen, last.screen, spelling)
  } by {
    // Showing and scrolling keep all the words, so the count is the same at both ends.
    copies_are_of_all_words(finished, spelling)
    copies_are_of_all_words(last, spelling)
    rules.scrolling_hides_no_hop(
      first.screen,
      compared.screen,
      finished.screen,
      last.screen,
      now,
      spelling,
      finished.copies(spelling) - compared.copies(spelling),
      last.copies(spelling) - first.copies(spelling),
    )
  }
}
