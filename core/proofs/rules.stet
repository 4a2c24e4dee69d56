// Facts about the terms that the claims are written in.

part of rules

pub proof fn statuses_take_no_room(words: [ShownWord], settings: Settings) {
  claim make_a_line(bare(words), settings) == (has_one_speaker(words) and fits(words, settings))
}

// A line only scrolls off in the call that repairs it if it reads as it did.
pub proof fn scrolling_hides_no_hop(
  first: Screen,
  compared: Screen,
  repaired: Screen,
  last: Screen,
  now: Duration,
  spelling: Text?,
  gain: Int,
  total_gain: Int,
) {
  require reads_the_same(first, compared), total_gain <= gain
  require repaired.scrolled == compared.scrolled, repaired.lines.size == compared.lines.size
  require gives_time_to_read(compared, repaired, now), thaws_no_line(compared, repaired)
  require gives_time_to_read(repaired, last, now), leaves_frozen_lines(repaired, last)
  require hops_off_no_frozen_line(compared, repaired, spelling, gain)
  require compared.wiped == first.wiped, keeps_wiped_lines(compared, repaired, spelling)
  claim hops_off_no_frozen_line(first, last, spelling, total_gain)
  claim keeps_wiped_lines(first, last, spelling)

  prove every row in 0..first.lines.size {
    frozen_gain(first, last, row, spelling) == frozen_gain(compared, repaired, row, spelling)
  }
}
