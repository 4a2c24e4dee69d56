// Turns a speech recognizer's changing guesses into caption lines that hold still.
//
// Every call takes the time as a Duration since the captions began. The package reads no clock, so
// it works the same on a live stream and on a recording.
//
// There are three ways to put shown words right, and each has one name here:
// - A *repair* changes them in place. The `frozen_corrections` setting is about these.
// - A *held change* is a partial result's repair of the open line, while it's being held back.
// - A *correction* is a copy of the right words, which is sent on a line of its own.

pub module

part proofs/captions

import ./core/held_change { HeldChange, hold_start }
import ./core/leftovers { Leftovers }
import ./core/missing { lines_missing_words }
import ./core/proofreader { Proofreader }
import ./core/queue { Queue, Upcoming, Waiting }
import ./core/repairs { drop_repeats, gain, reading, spoil_no_line, words_of }
import ./core/reply { AsSpeech }
import ./core/revision { Revision, only_adds }
import ./core/rules {
  bare, frozen_gain, hops_off_no_frozen_line, reads_the_same, ends_with, gives_time_to_read,
  keeps_wiped_lines, leaves_frozen_lines, thaws_no_line, wipes_every_line,
}
import ./core/screen { Screen, can_be_line }
import ./core/settings
import ./core/slots { Slot, same_words_agree, stand_for }
import ./core/utterance { CurrentUtterance }
import ./core/words { copies }

pub type Settings = settings.Settings
pub type LineCount = settings.LineCount
pub type ReadingTime = settings.ReadingTime
pub type Delay = settings.Delay
pub type FrozenCorrections = settings.FrozenCorrections
pub type Word = words.Word
pub type Width = words.Width
pub type Status = words.Status
pub type ShownWord = words.ShownWord
pub type Line = screen.Line

// What to draw, until the next call.
pub data View {
  // From top to bottom.
  lines: List<Line>,
  // How long ago the first word that isn't showing yet was heard, or 0s if there's none.
  lag: Duration,
  waiting_words: Size,
  // How many corrections have been given up so far, because they couldn't begin in time.
  corrections_given_up: Size = 0,
}

// One final result, and when it arrived.
pub data Utterance { words: List<Word>, received_at: Duration }

// A call's time was before an earlier call's, or was negative. The call changed nothing.
pub data TimeWentBack { now: Duration, latest: Duration }

TimeWentBack is Shown {
  fn text(self) -> Text { "the time went back from {@latest} to {@now}" }
}

pub type Captioner {
  // Every final result, exactly as it was given.
  pub readonly transcript: List<Utterance> = [],
  screen: Screen,
  queue: Queue,
  utterance: CurrentUtterance = CurrentUtterance(),
  held_change: HeldChange? = none,
  // Finds the corrections to send on lines of their own, if those are turned on.
  proofreader: Proofreader?,
  // When the last final result with any words arrived. Some recognizers send empty ones in a
  // silence.
  quiet_since: Duration = 0s,
  now: Duration = 0s,
}
  claim @queue.settings == @screen.settings
  claim every each in @utterance.scrolled_off { each.line < @screen.scrolled }
  claim if @held_change is some(held) { @screen.has_open_line() and held.words.size >= 1 }

// Splits a text at its white space, and asks `measure` for the width of each word.
pub fn split_words(speaker: Str, text: Str, measure: fn(Str) -> Int) -> List<Word> {
  words.split(speaker, text, measure)
}

pub fn Captioner.new(options: Settings) -> Captioner {
  claim result.transcript.is_empty()
    and result.screen.lines.is_empty()
    and result.screen.settings == options

  sends_corrections = options.correction_time_limit is not none
  Captioner {
    screen: Screen(options),
    queue: Queue(options),
    proofreader: if sends_corrections { Proofreader(options.minor_words) } else { none },
  }
}

// Takes the recognizer's latest guess at the whole of the current utterance.
pub fn Captioner.add_partial(edit self, heard: [Word], now: Duration) -> View fails TimeWentBack {
  claim fails == (now < old @now)
  claim if fails {
    identical(self, old self)
  } else {
    @now == now and @is_drawn_by(result) and @shows_all_it_can()
  }

  claim gives_time_to_read(old @screen, @screen, now) and leaves_frozen_lines(old @screen, @screen)
  claim @screen.wiped == (old @screen).wiped and if succeeds { @screen.has_no_stale_line(now) }
  claim if succeeds { @has_new_speech(heard, old self) }
  claim @transcript == old @transcript

  @set_time(now)

  // Punctuation alone isn't shown after leftover words that may yet be carried over.
  guess = if @utterance.leftovers.are_undecided_by(heard) { heard[..0] } else { heard }
  @carry_over(guess)
  waiting = @queue.take_provisional()
  var (revised, held_reply) = @utterance.compare(guess, waiting, @screen, is_final: false)
  repaired = repairs.repair(@screen, revised, is_final: false)
  drop_repeats(repaired, edit revised.upcoming)
  @queue.add(revised.upcoming, is_final: false, now: now)
  @held_change = @change_to_hold(revised, repaired, held_reply)
  @utterance.follow(revised)
  @refresh()
}

// Takes the final result for the current utterance, and saves it in the transcript. The next result
// starts a new utterance.
pub fn Captioner.add_final(edit self, heard: [Word], now: Duration) -> View fails TimeWentBack {
  claim fails == (now < old @now)
  claim if fails {
    identical(self, old self)
  } else {
    @now == now and @is_drawn_by(result) and @shows_all_it_can()
  }

  claim gives_time_to_read(old @screen, @screen, now) and thaws_no_line(old @screen, @screen)
  claim @screen.wiped == (old @screen).wiped and if succeeds { @screen.has_no_stale_line(now) }
  claim if succeeds {
    @moves_no_frozen_word_of(old self) and @has_new_speech(heard, old self)
  }

  claim if succeeds {
    @transcript == old @transcript + [Utterance { words: copy heard, received_at: now }]
  }

  @set_time(now)
  @carry_over(heard)
  waiting = @queue.take_provisional()
  (revised, _) = @utterance.compare(heard, waiting, @screen, is_final: true)
  spec compared = self
  @finish_utterance(heard, revised)
  spec finished = self

  @transcript.push(Utterance { words: copy heard, received_at: now })
  if not heard.is_empty() { @quiet_since = now }
  view = @refresh()
  proof final_result_moves_no_word(old self, compared, finished, self, now)
  view
}

// Lets time pass. Words only appear and lines only scroll during a call, so call this on a timer.
pub fn Captioner.advance(edit self, now: Duration) -> View fails TimeWentBack {
  claim fails == (now < old @now)
  claim if fails {
    identical(self, old self)
  } else {
    @now == now and @is_drawn_by(result) and @shows_all_it_can()
  }

  claim gives_time_to_read(old @screen, @screen, now) and leaves_frozen_lines(old @screen, @screen)
  claim @screen.wiped == (old @screen).wiped and if succeeds { @screen.has_no_stale_line(now) }
  claim @transcript == old @transcript
  claim @loses_no_word_of(old self)

  @set_time(now)
  @refresh()
}

// Takes the showing lines off, as for a break, and then lets time pass. A line that hasn't had the
// minimum reading time is frozen, and leaves as soon as it has. The utterance goes on.
pub fn Captioner.wipe(edit self, now: Duration) -> View fails TimeWentBack {
  claim fails == (now < old @now)
  claim if fails {
    identical(self, old self)
  } else {
    @now == now and @is_drawn_by(result) and @shows_all_it_can()
  }

  claim gives_time_to_read(old @screen, @screen, now) and leaves_frozen_lines(old @screen, @screen)
  claim if succeeds {
    wipes_every_line(old @screen, @screen) and @screen.has_no_stale_line(now)
  }

  claim if succeeds { bare(@all_words()) == (old self).words_without_held_change() }
  claim @transcript == old @transcript

  @set_time(now)
  @abandon_held_change()
  @screen.wipe()
  @refresh()
}

// The transcript as text, with a line such as "Ana: Hello there." for each speaker's turn.
pub fn Captioner.transcript_text(self) -> Text {
  var text = ""
  spoken = @transcript.flat_map(utterance => utterance.words)
  for turn in spoken.chunks_by(word => word.speaker) {
    if not turn[0].speaker.is_empty() { text.add("{turn[0].speaker}: ") }
    text.add("{turn.map(word => word.text).join(" ")}\n")
  }

  text
}

// Every word of speech that has scrolled off, is showing or is waiting, in reading order.
spec fn Captioner.all_words(self) -> [ShownWord] { @screen.words_shown() + @queue.words() }

spec fn Captioner.copies(self, spelling: Text?) -> Int {
  @screen.copies(spelling) + copies(bare(@queue.words()), spelling)
}

// No word hops off a frozen line, and none joins or leaves a wiped one.
spec fn Captioner.moves_no_frozen_word_of(self, before: Captioner) -> Bool {
  every spelling: Text? {
    hops_off_no_frozen_line(
      before.screen,
      @screen,
      spelling,
      @copies(spelling) - before.copies(spelling),
    ) and keeps_wiped_lines(before.screen, @screen, spelling)
  }
}

// A result starts an utterance with nothing carried over, or only adds to the words so far.
spec fn Captioner.is_continued_by(self, heard: [Word]) -> Bool {
  @utterance.leftovers.words.is_empty()
    and only_adds(heard, @utterance.shown_so_far(@screen), @queue.provisional())
}

// All of such a result's words that hadn't been shown are now showing or waiting, last and in
// order.
spec fn Captioner.has_new_speech(self, heard: [Word], before: Captioner) -> Bool {
  if before.is_continued_by(heard) {
    ends_with(bare(@all_words()), heard[before.utterance.shown_so_far(before.screen).size..])
  }
}

// No word is lost, repeated or reordered, apart from what a held change does to the open line.
spec fn Captioner.loses_no_word_of(self, before: Captioner) -> Bool {
  if before.held_change is none {
    @all_words() == before.all_words()
  } else {
    ends_with(@all_words(), before.queue.words())
  }
}

// All the words, once a held change has come too late. Its reply is speech,
// and the words that were waiting to move along its line stay where they're showing.
spec fn Captioner.words_without_held_change(self) -> [Word] {
  held = @held_change else return bare(@all_words())
  guesses = @queue.provisional()
  earlier = @all_words()[..@all_words().size - guesses.size]
  replied = if held.reply is some(speech) { speech.words.map(each => each.word) } else { [] }
  bare(earlier)
    + replied
    + guesses.filter(each => not each.is_reordered).map(each => each.shown.word)
}

// The view has the screen's lines, and says how many words are waiting, and since when.
spec fn Captioner.is_drawn_by(self, view: View) -> Bool {
  waiting = @queue.waiting()
  copied = @queue.outbox.waiting().sum(sent => sent.words.size - sent.shown)
  view.lines == @screen.lines
    and view.waiting_words == waiting.size + copied
    and view.lag == if @next_waiting() is some(next) { @now - next.heard_at } else { 0s }
}

// The first word that isn't showing. A sent correction's is never a guess.
spec fn Captioner.next_waiting(self) -> Waiting? {
  sent = @queue.due_correction() else return @queue.waiting().first()
  Waiting { shown: sent.words[sent.shown], heard_at: sent.heard_at }
}

// A word only waits if there's no room for it, or if it or a held change before it was guessed less
// than `hold_time` ago. It isn't held back for that any longer than `max_hold_time`.
spec fn Captioner.shows_all_it_can(self) -> Bool {
  next = @next_waiting() else return true
  hold_time = @screen.settings.hold_time
  is_unsteady = (next.guessed_at is some(time) and @now - time < hold_time)
    or (@held_change is some(held) and @now - held.held_since < hold_time)

  @screen.has_no_room(@now)
    or (is_unsteady and @now - next.heard_at < @screen.settings.max_hold_time)
}

fn Captioner.set_time(edit self, now: Duration) fails TimeWentBack {
  if now < @now { fail TimeWentBack { now, latest: @now } }
  @now = now
}

// If this result starts an utterance that goes on from the leftovers, they become its shown words.
fn Captioner.carry_over(edit self, heard: [Word]) {
  claim gives_time_to_read(old @screen, @screen, @now) and leaves_frozen_lines(old @screen, @screen)
  claim @now == old @now and @transcript == old @transcript
  claim reads_the_same(old @screen, @screen) and identical(@queue, old @queue)
  claim every spelling: Text? { @screen.copies(spelling) == (old @screen).copies(spelling) }
  claim if (old @utterance).leftovers.words.is_empty() { identical(self, old self) }

  carried = @utterance.carry_over(heard, @screen, @now) else return
  if edit @proofreader is some(proofreader) { proofreader.carry_over(@screen.scrolled) }
  for row in 0..@screen.lines.size {
    @screen.make_provisional(row, carried.count(each => each.line == @screen.lines[row].number))
  }
}

fn Captioner.finish_utterance(edit self, heard: [Word], take revised: Revision) {
  proved require stand_for(revised.slots, @screen) and same_words_agree(revised.slots)
  claim gives_time_to_read(old @screen, @screen, @now) and thaws_no_line(old @screen, @screen)
  claim @screen.scrolled == (old @screen).scrolled
    and @screen.lines.size == (old @screen).lines.size
  claim @now == old @now and @transcript == old @transcript and @held_change is none
  claim @moves_no_frozen_word_of(old self)
  claim if (every each in (old revised).upcoming { each.moved_from is none }) {
    ends_with(bare(@all_words()), (old revised).upcoming.map(each => each.word))
  }

  repaired = repairs.repair(@screen, revised, is_final: true)
  drop_repeats(repaired, edit revised.upcoming)
  @queue.add(revised.upcoming, is_final: true, now: @now)
  goes_on = @queue.has_speech()
  @repair_lines(repaired)

  // Words are only left over if no speech comes after them, on the open line or in the queue.
  is_followed = goes_on or @queue.has_speech()
  left = if is_followed { Leftovers.empty() } else { Leftovers.of(repaired, heard, @now) }
  @screen.mark_missing_words(lines_missing_words(repaired, revised.moved_later, left))
  if edit @proofreader is some(proofreader) {
    needed = proofreader.finish(heard, repaired, revised.upcoming, left, @screen.scrolled)
    for words in needed { @queue.outbox.send(words, @now) }
  }

  @held_change = none
  @utterance = CurrentUtterance(left)
  prove every spelling: Text? {
    hops_off_no_frozen_line(
      old @screen,
      @screen,
      spelling,
      @copies(spelling) - (old self).copies(spelling),
    )
  } by {
    repairs.repaired_lines_have_no_hop(
      old @screen,
      @screen,
      repaired,
      (old revised).upcoming,
      revised.upcoming,
      spelling,
      @copies(spelling) - (old self).copies(spelling),
    )
  }

  prove every spelling: Text? { keeps_wiped_lines(old @screen, @screen, spelling) } by {
    repairs.wiped_lines_gain_nothing(old @screen, @screen, repaired, spelling)
  }
}

// What these repairs of a partial result would do to the open line, if anything.
fn Captioner.change_to_hold(
  self,
  revised: Revision,
  repaired: [Slot],
  take reply: AsSpeech?,
) -> HeldChange? {
  line = try @screen.open_line()
  wanted = words_of(line, repaired, is_final: false)
  if wanted == line.words { return none }

  held_since = hold_start(wanted, line, @held_change, @queue, @now)
  HeldChange { words: wanted, held_since, boundaries: revised.boundaries_in(repaired), reply }
}

// The open line stays as it is, so the words that were waiting to move along it stay there. A
// reply that was to be shown on it is due when the change would have been.
fn Captioner.abandon_held_change(edit self) {
  claim bare(@all_words()) == (old self).words_without_held_change()
  claim @held_change is none and identical(@screen, old @screen)

  held = @held_change.take() else return
  unshown = @queue.take_provisional().filter(each => not each.is_reordered)
  var upcoming = unshown.map(each => Upcoming { word: each.shown.word, earlier: each })
  if held.reply is some(speech) {
    upcoming = speech.words + upcoming
    @utterance.replace_boundaries(speech.boundaries)
  }

  @queue.add(upcoming, is_final: false, now: held.held_since)
}

fn Captioner.repair_lines(edit self, slots: [Slot]) {
  proved require spoil_no_line(slots, @screen)
  claim ends_with(@all_words(), (old @queue).words())
  claim @screen.scrolled == (old @screen).scrolled
    and @screen.lines.size == (old @screen).lines.size
  claim every row, line in (old @screen).lines {
    if line.is_frozen { bare(@screen.lines[row].words) == reading(line, slots) }
  }

  claim every spelling: Text? {
    @copies(spelling) - (old self).copies(spelling)
      == (old @screen).lines.sum(line => gain(line, slots, spelling))
  }

  claim gives_time_to_read(old @screen, @screen, @now) and thaws_no_line(old @screen, @screen)
  claim @now == old @now and @transcript == old @transcript

  for row in 0..@screen.lines.size {
    invariant @screen.lines.size == (old @screen).lines.size
      and @screen.lines[row..] == (old @screen).lines[row..]

    invariant if row < @screen.lines.size { @queue.words() == (old @queue).words() }
    invariant ends_with(@all_words(), (old @queue).words())
    invariant every spelling: Text? {
      @copies(spelling) - (old self).copies(spelling)
        == (old @screen).lines[..row].sum(line => gain(line, slots, spelling))
    }

    repaired = words_of(@screen.lines[row], slots, is_final: true)
    proof rules.statuses_take_no_room(repaired, @screen.settings)
    if @screen.lines[row].is_frozen {
      @screen.rewrite(row, repaired, @now)
    } else {
      @repair_open_line(repaired)
    }
  }
}

fn Captioner.repair_open_line(edit self, repaired: [ShownWord]) {
  proved require @screen.has_open_line() and not repaired.is_empty()
  claim gives_time_to_read(old @screen, @screen, @now) and leaves_frozen_lines(old @screen, @screen)
  claim @screen.scrolled == (old @screen).scrolled
    and @screen.lines.size == (old @screen).lines.size
  claim ends_with(@all_words(), (old @queue).words())
  claim every spelling: Text? {
    @copies(spelling) - (old self).copies(spelling)
      == copies(bare(repaired), spelling)
        - copies(bare((old @screen).lines[(old @screen).lines.size - 1].words), spelling)
  }

  // The words that are due go on in the same step. If they only make up for those that were taken
  // off, the line then hasn't changed, and its reading time goes on.
  var wanted = copy repaired
  while @queue.next_due(@now) is some(next) {
    invariant wanted + @queue.words() == repaired + (old @queue).words()
    invariant identical(@screen, old @screen) and not wanted.is_empty()

    wanted.push(next)
    if not can_be_line(wanted, @screen.settings) {
      _ = wanted.pop()
      break
    }

    @queue.remove_next()
  }

  prove every spelling: Text? {
    copies(bare(wanted), spelling) + copies(bare(@queue.words()), spelling)
      == copies(bare(repaired), spelling) + copies(bare((old @queue).words()), spelling)
  }

  @queue.put_back(@screen.refill_open_line(wanted, @now), @now)
}

fn Captioner.refresh(edit self) -> View {
  claim gives_time_to_read(old @screen, @screen, @now) and leaves_frozen_lines(old @screen, @screen)
  claim @is_drawn_by(result) and @shows_all_it_can()
  claim @screen.wiped == (old @screen).wiped and @screen.has_no_stale_line(@now)
  claim @loses_no_word_of(old self)
  claim @now == old @now and @transcript == old @transcript

  if @screen.settings.correction_time_limit is some(limit) { @queue.outbox.give_up(limit, @now) }
  @remove_wiped_lines()
  @show_due_words()
  @clear_if_idle()
  View {
    lines: @screen.lines,
    lag: @queue.lag(@now),
    waiting_words: @queue.size(),
    corrections_given_up: @queue.outbox.given_up,
  }
}

fn Captioner.remove_wiped_lines(edit self) {
  claim gives_time_to_read(old @screen, @screen, @now) and leaves_frozen_lines(old @screen, @screen)
  claim @screen.wiped == (old @screen).wiped and @screen.has_no_stale_line(@now)
  claim @screen.words_shown() == (old @screen).words_shown()

  while @screen.has_wiped_line() and @scroll() {}
}

fn Captioner.show_due_words(edit self) {
  claim gives_time_to_read(old @screen, @screen, @now) and leaves_frozen_lines(old @screen, @screen)
  claim @shows_all_it_can()
  claim if (old @screen).has_no_stale_line(@now) { @screen.has_no_stale_line(@now) }
  claim @loses_no_word_of(old self)
  claim @now == old @now and @transcript == old @transcript

  if @held_change is some(held) {
    if not held.is_due(@queue, @now) { return }
    @utterance.replace_boundaries(held.boundaries)
    @repair_open_line(held.words)
    @held_change = none
  }

  spec due = @all_words()
  loop {
    // Words only pass from the queue to the screen, and then off its top.
    invariant @all_words() == due

    if @queue.due_correction() is some(sent) {
      count = @screen.add_correction(sent.rest(), @now)
      if count > 0 {
        @queue.outbox.remove_words(count)
        continue
      }
    } else {
      word = @queue.next_due(@now) else return
      if @screen.add(word, @now) {
        @queue.remove_next()
        continue
      }
    }

    if not @scroll() { return }
  }
}

// Removes the top line and remembers its words. Returns false if it may still be being read.
fn Captioner.scroll(edit self) -> Bool {
  proved require @held_change is none or @screen.has_wiped_line()

  line = @screen.scroll(@now) else return false
  @utterance.see_off(line)
  if edit @proofreader is some(proofreader) { proofreader.see_off(line) }
  true
}

fn Captioner.clear_if_idle(edit self) {
  claim gives_time_to_read(old @screen, @screen, @now) and leaves_frozen_lines(old @screen, @screen)
  claim @all_words() == (old self).all_words()
  claim if (old self).shows_all_it_can() { @shows_all_it_can() }
  claim if (old @screen).has_no_stale_line(@now) { @screen.has_no_stale_line(@now) }

  delay = @screen.settings.clear_after else return
  if @queue.size() > 0 or @held_change is not none or @now - @quiet_since < delay { return }
  for line in @screen.lines {
    is_unfinished = line.words.any(shown => shown.status is :provisional)
    if is_unfinished or @now - line.changed_at < delay { return }
  }

  while @screen.scroll(@now) is not none {}
}
