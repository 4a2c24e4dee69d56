# Steady Live Captions

A speech recognizer keeps changing its mind, so captions that show each of its guesses flicker and hop
between lines. This Stet package turns those guesses into caption lines that hold still. You give it
the recognizer's results and the time, and it gives you the lines to draw. It holds back unstable words,
freezes line breaks, paces the scrolling, and keeps an exact transcript. It reads no clock and does no
input or output, so it works the same on a live stream and on a recording.

## Getting started
Create a program with `stet new my_captions tool empty`. In its folder, add this package with
`stet add PATH/TO/THIS/FOLDER live/captions`, and put this in src/main.stet:

```stet
import unicode
import live/captions { Captioner, Settings, View, Word }

fn said(speaker: Str, text: Str) -> List<Word> {
  captions.split_words(speaker, text, unicode.display_width)
}

// Prints the lines, with the words that may still change in parentheses.
fn draw(view: View) {
  for line in view.lines {
    words = line.words.map(shown => {
      if shown.status is :provisional { "({shown.word.text})" } else { shown.word.text }
    })

    mark = if line.has_missing_words { " […]" } else { "" }
    sign = if line.is_correction { "» " } else { "" }
    Console.print("{sign}{line.speaker()}: {words.join(" ")}{mark}")
  }
}

fn main() {
  var captioner = Captioner(Settings { line_width: 32 })

  // Neither guess has held still for long enough, so these two calls draw nothing.
  draw(captioner.add_partial(said("Ana", "good mourning"), 0s))
  draw(captioner.add_partial(said("Ana", "good morning"), 0.2s))

  draw(captioner.advance(0.5s))
  draw(captioner.add_final(said("Ana", "Good morning."), 1s))
  Console.print("Transcript: {captioner.transcript_text().trim_end()}")
}
```

`stet run` then prints this:

```text
Ana: (good) (morning)
Ana: Good morning.
Transcript: Ana: Good morning.
```

To see a longer conversation, run `stet run demo/main.stet` in this package's folder.

## The calls
An *utterance* is a stretch of speech that the recognizer guesses at in *partial results*, and then
settles in one *final result*. Each result is a list of `Word`s, which have a `text`, a `speaker`, and a
`width` in any unit that you like. `now` is the time since the captions began. If it goes back, the call
fails with `TimeWentBack` and changes nothing.

| Call | What it does |
|-|-|
| `add_partial(words, now)` | It takes the latest guess at the whole of the current utterance. |
| `add_final(words, now)` | It ends the utterance, and saves it. If the recognizer abandons one, pass no words. |
| `advance(now)` | It lets time pass. Nothing happens between calls, so call it every 100 ms or so. |
| `wipe(now)` | It takes the showing lines off, as for a break, and then lets time pass. |
| `transcript`, `transcript_text()` | These give the final results exactly as they came, or as text with a line for each turn. |

The first four calls return a `View`. Draw every one, since reading time counts from that call.
- `lines` runs from top to bottom. Each has a `number` that it keeps as it scrolls, its `words`,
  `is_frozen`, `has_missing_words`, `is_correction`, `speaker()` and `text()`. Speaker labels and your
  signs for missing words and corrections take no room in a line, so draw them beside it.
- Each word's `status` is `:provisional` until the final result comes. Then it's `:confirmed`, or
  `:outdated` if that result disagrees and the word couldn't be changed.
- `lag` is how long ago the first word that isn't showing was heard, and `waiting_words` counts those
  words. No speech is skipped to catch up, so the lag grows while the speech is too fast to read.
- `corrections_given_up` counts the corrections so far that couldn't begin within their time limit.

| Setting | Default | What it is |
|-|-|-|
| `line_width` | | The width of a line, in the words' unit. |
| `space_width` | 1 | The width of a space. Set it if you measure in pixels. |
| `max_lines` | 2 | How many lines show at once. |
| `min_reading_time` | 2s | How long a line stays up after it last changed. |
| `time_per_word` | 200ms | How long the top line stays at the top, for each of its words. |
| `hold_time` | 300ms | How long a guess has to stay the same before it's shown. |
| `max_hold_time` | 1s | When a word that keeps changing is shown anyway. |
| `frozen_corrections` | `:wording` | Which repairs a frozen line takes: `:nothing`, changes of words or speaker, or `:everything`, with case and punctuation too. |
| `clear_after` | 5s | How long a silence lasts before the lines scroll away, or `none`. |
| `correction_time_limit` | `none` | How long after its final result a correction may still begin. With `none`, none is sent. |
| `minor_words` | `[]` | Words such as "uh" and "the" that aren't worth sending a correction for. |

## What the viewer sees
The last line is *open* until it's wiped or a word is due that can't go on it, because it's full or
the speaker has changed. From then on it's *frozen*.

When the recognizer changes words that are showing, the package tries to *repair* them in place. The
open line takes a partial result's repair once that has held still, and a final result's at once.
Words that no longer fit go on to the next line. A frozen line only takes a final result's repairs, and
only those that fit. No repair may move a word between lines in any other way, empty a line, or change
one that has left.

If a final result's repair can't be shown, a wrong word becomes `:outdated`, and a line that lacks a
word is *marked* with `has_missing_words`. If you set `correction_time_limit`, the right words are also
sent as a *correction*. A viewer who read "the man guilty of" then gets "man not guilty" on a line of its
own, whose `is_correction` is true. The transcript has the right words in any case.

A wipe doesn't end the utterance. The wiped words aren't shown again, the waiting words go on new lines,
and the line numbers go on.

The package also allows for four habits of recognizers, and NOTES.md has the exact rules for each:
- In a *rewriting*, the last words shown become fewer, as when "ten thirty a m" becomes "10:30am". What
  later results add is still shown as new speech.
- In a *reply*, another speaker's words take the place of the last ones shown. They're shown as new
  speech if they can't be shown as a repair.
- A final result may stop short of its guess. If the next utterance starts with those *leftover* words,
  they're *carried over*, and aren't shown again.
- Punctuation may stand alone, as in the French "Tu viens ?". It's shown, takes room and counts in
  `waiting_words`, but words that are added before it are still new speech.

## Limits
None of these affects the transcript.

### Speech can be lost with no sign
Words that are taken for a repair don't count as waiting, and are lost if that repair can't be shown.
If their line has left, nothing in the view says so. A wipe makes this likelier, since it puts the
newest words out of reach. With corrections on, the lost words are sent after the final result, unless
they're minor or are given up.
- **A word that's inserted into a line that has left** leaves no mark. A mark doesn't keep a line up, so
  that includes a line that leaves in the same call.
- **Wiped words can use up the speech after them.** After "we went to the" is wiped, "We went to a big
  store in the middle of town." shows only "middle of town." After "I think you know" is wiped and then
  cut to "I think", "I think they never paid." shows only "paid."
- **A new word can be taken for one that has moved,** if the same result drops it from the last 16 or so
  words that have left. After "no I told them that we have" is wiped, "I told them that we have no money
  left." shows only "money left."
- **A result that both rewrites and goes on** has as many of its words as were replaced taken for the
  rewriting. If "ten thirty a m" or "10:30am" goes straight to "10:45am unless", then "unless" only
  appears if its repair fits. What later results add does appear.
- **A reply that shares a word with those it replaced** is taken for the same speech under another label.
  If Ben's "What a plan" follows "10:30am" there, the "a" counts as his, and "What" comes too late. That
  also goes for a shared word in a later turn of that result, or if some replaced words were Ben's.
- **One empty partial result can lose waiting words,** if an earlier result had dropped shown words just
  before them. It also starts `lag` again.
- **A lone "-" or "%" is a word,** so words that are added before a last "-" can come too late.
- **An utterance that only starts like the leftover words** can lose one of its own. When "I think that"
  comes back as "I", "I move" and "I move that", "move" is taken for a repair of "think".
- **A rewriting that also changes the speaker** can, rarely, lose or repeat a word. The test "after a
  rewriting, what's said is shown once and in order" fails for that reason on about one seed in 10,000,
  such as 11633, 12883 and 22681.

### Words can be shown twice
- **Words can leave a frozen line and be shown again.** A final result that inserts or changes a word may
  be matched with later copies among the carried-over words. When "take a vote it I think we can do it"
  is settled as "Take a vote on it.", the words between the two "it"s are taken off or outdated, and the
  next utterance shows them again.
- **Carried-over words are all shown twice if the final result tidies its ending,** as when "at ten thirty
  we will start" is settled as "at 10:30.", or a last "um" is dropped.
- **Carrying over also fails** if the next result mishears the first leftover word, puts another before
  it, or gives it to another speaker, as it can seem to if only final results have labels. It fails too
  after an empty final result in between, or if the start of an abandoned guess has left or been wiped.
- **It stops partway** after two different words in a row, an extra one as in "we uh will", or a word
  that's misheard as a later leftover word. The rest is shown again.
- **A guess that's cut short for a moment at a word that occurs twice** may be taken to end at the later
  one. The shown words between the two can then appear again.
- **Punctuation that stands alone** may be shown again, or not at all. A "?" that can't be taken off its
  line stays there and ends up outdated, and another follows the new words.

### The screen can be late or misleading
- **A wipe can leave captions up for `min_reading_time`.** A line that changed more recently is frozen, and
  leaves in the first call after it has had that time. Any below it wait for it, so keep calling `advance`.
- **`max_hold_time` doesn't cover a change to a showing word,** unless words wait behind it. The old word
  stays up, with no lag, for as long as the guess keeps changing.
- **A wrong speaker is never put right once the line has left,** even with corrections on.
- **Leftover words flicker if they come back slowly.** The open line shrinks, and then grows again.
- **A line may be marked needlessly** if an inserted word is also among the leftover ones, since nothing
  tells whether it has moved earlier or is being carried over.
- **A correction may be needless, or be for another copy of a word,** where words are repeated, reordered
  or carried over. If "I think that works" is left over and the next utterance is "I move that we close",
  "I move" may be sent.

### Input and speed
- **`split_words` splits at no-break spaces too,** so "20 000 €" can wrap. It panics if your function gives a
  negative width, as C's `wcswidth` does for a control character.
- **A call's work grows with the length of the utterance.** On one core, a partial result took about 3 µs in
  utterances of 20 words, and 0.2 ms on average in one of 3,000 (test/long_sessions.stet). It took up to
  twice as long with a number rewritten every 12 words, or a "?" that stands alone.
- **A tall box is slow in a long utterance.** With 1,500 words, late changes and a number rewritten every 12
  words, the results took 0.3 s in all with 2 lines, about 20 s with 50, and about 80 s with 200.
- **A result that changes most of a long utterance** takes time and memory in proportion to the square of its
  length. With corrections on, such a final result takes twice as long.
- **The transcript is kept in memory.**

## What's proved
`stet prove` proves these, for every call that returns.

**Lines**
- There are at most `max_lines` lines, and each fits its width or is a single word.
- All of a line's words have the same speaker label, even after a repair.
- A line only leaves once it has read the same for the minimum reading time, even if it's wiped.
- A frozen line stays frozen, and only a final result can change its words.
- A word on a frozen line doesn't move to another line. What's proved is that no single call takes a word
  off a frozen line and adds it to another frozen line, a line below or the waiting words. A correction may
  copy it. That no later call shows it again is only tested, and has a limit: if a final result is matched
  with later copies among the carried-over words, the next utterance can show words that it took off.

**Speech**
- New speech ends up showing or waiting, in order and after all earlier speech. That's proved of a
  result that starts an utterance, and of one that only adds to the words that have been shown or are
  waiting. It has to have those exactly as the captions do, even in case and punctuation. It isn't proved
  just after words were left over, or while a reordered word is waiting. That a result shows no word
  twice is only tested.
- `advance` and `wipe` lose, repeat and reorder no word of speech, showing or waiting. If a repair of
  the open line is being held back, what becomes of that line's words and of the repair is only tested.
- Words only wait for room or for a guess to settle. Either the box is full and its top line is still
  being read, or the next word or a repair before it was guessed less than `hold_time` ago and `lag` is
  under `max_hold_time`. `waiting_words` counts them, with the words of corrections. A word that's taken
  for a repair isn't waiting, and nothing proves that it appears soon, or at all.

**Wipes**
- A wipe freezes every line that's showing, and no later call adds a word to one or takes one off.
- Each of those lines leaves in the first call in which it, and any above it, has had the minimum
  reading time. That a final result can't restart that time is only tested.

**Corrections**
- A correction's line is frozen, its words are confirmed, and no call changes them or adds to them.
- A correction is given up only if it hasn't begun and is past its time limit, and then it's counted.
  That's proved of the step that gives them up. That every call takes that step, and puts the count in
  the view, is only tested.

**The transcript and the time**
- Each final result is added to `transcript` exactly as it was given, and no other call changes it.
- A call fails only if its time goes back, and then it changes nothing.

The proofs rely on the package to work out four things, which are only tested: which spellings are the
same word, which words belong to the current utterance, whether speech or a correction goes next, and
when a word was heard or guessed and a line reached the top. It isn't proved that a call never panics.
Some checks of the package's own bookkeeping run on every call, and would panic if they failed.

## What's only tested
`stet test` checks these with the examples in tests/examples, and with the made-up recognizers in
tests/generated, which a simulated viewer watches. The limits above are the known cases where they fail.
- A word that stays on a frozen line isn't shown again on another, even if the recognizer reorders
  it. The exception is a word that counts as new speech, as the second "the" does when "the cat"
  becomes "a cat on the mat". NOTES.md lists those cases.
- A new result neither loses nor repeats the waiting words of earlier utterances.
- New speech is shown once and in order when the words before it are revised.
- The words that later results add after a rewriting are held back, counted as waiting, and shown once
  and in order. They're also shown if they repeat words that an earlier result dropped.
- A reply is held back, counted as waiting, and shown once and in order, and the words that it replaced
  don't get that speaker's name.
- Leftover words aren't shown again if the next utterance starts with them, even if single ones are
  misheard or are then said again, and use up none of its words if it goes on differently. An abandoned
  guess whose first word has left uses up none at all.
- A word that a result drops from more than 16 words above the screen is new speech if it comes again.
- Punctuation that stands alone costs no word of new speech. With one speaker, and room for it, it
  changes no word, status or mark. Words added before it are timed as they are with no space.
- Guesses that the open line has shown and replaced don't change what later results show.
- A `:confirmed` word agrees with the final result, and one that disagrees is `:outdated`.
- A final result marks each showing line that it has more words for than can be shown, and no other.
  Nothing else sets or clears a mark.
- With corrections on, every word of a final result reaches the screen, in its place or in a correction,
  unless it's minor, is only punctuation, or its correction is counted as given up.
- A correction has only consecutive words of one final result. Which ones are sent, in what order and
  when they're given up is checked against a plain model, where no word is repeated or reordered.
- A result that leaves a line reading the same doesn't restart its reading time.
- What's said here of new speech, reordered words, rewritings, replies, leftovers and corrections also
  holds when the screen is wiped, so later results don't show a wiped word again, unless its guess was
  abandoned.
- The value of `lag`, holding back, `time_per_word`, clearing and wiping are checked frame by frame
  against a plain model.
- The alignment of a result with the shown words, the choice of repairs, and `transcript_text()` are
  only tested too.
