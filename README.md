# Steady Live Captions

A Stet package that turns a speech recognizer's changing guesses into caption lines that hold still.
You pass in partial and final results and the time, and get back the lines to draw. It aligns each
revision with what's showing, holds back unstable words, freezes line breaks and paces the scrolling.
It reads no clock and does no input or output.

## Using it
Add it to your project with `stet add PATH/TO/THIS/FOLDER live/captions`.

```stet
import unicode
import live/captions { Captioner, Settings, View, Word }

fn said(speaker: Str, text: Str) -> List<Word> {
  captions.split_words(speaker, text, unicode.display_width)
}

fn draw(view: View) {
  for line in view.lines {
    words = line.words.map(shown => {
      if shown.status is :provisional { "({shown.word.text})" } else { shown.word.text }
    })

    mark = if line.has_missing_words { " […]" } else { "" }
    sign = if line.is_correction { "» " } else { "" }
    Console.print("{sign}{line.speaker()}: {words.join(" ")}{mark}")
  }
}

fn main() {
  var captioner = Captioner(Settings { line_width: 32 })

  draw(captioner.add_partial(said("Ana", "good mourning"), 0s))  // Nothing yet.
  draw(captioner.add_partial(said("Ana", "good morning"), 0.2s))  // Nothing yet.
  draw(captioner.advance(0.5s))  // Ana: (good) (morning)
  draw(captioner.add_final(said("Ana", "Good morning."), 1s))  // Ana: Good morning.

  Console.print(captioner.transcript_text())
}
```

demo/main.stet plays a longer conversation. Build it with `stet build demo/main.stet -o tmp/demo`,
and run `tmp/demo`.

| Call | What it does |
|-|-|
| `add_partial(words, now)` | Takes the latest guess at the whole of the current utterance. |
| `add_final(words, now)` | Ends the utterance, and saves it. If the recognizer abandons one, pass no words. |
| `advance(now)` | Lets time pass. Nothing happens between calls, so call it every 100 ms or so. |
| `wipe(now)` | Takes the showing lines off, as for a break, and then lets time pass. |
| `transcript`, `transcript_text()` | The final results, exactly as given, or as text with a line for each turn. |

Each `Word` has a `text`, a `width` in any unit that you like, and a `speaker`. `now` is the time
since the captions began. If it goes back, the call fails with `TimeWentBack` and changes nothing.

The first four calls return a `View`. Draw every one, since reading time counts from that call.
- `lines` runs from top to bottom. Each has a `number` that it keeps as it scrolls, its `words`,
  `is_frozen`, `has_missing_words`, `is_correction`, `speaker()` and `text()`. Speaker labels and the
  marks for missing words and corrections take no room in a line, so draw them beside it.
- Each word's `status` is `:provisional`, `:confirmed`, or `:outdated` if the final result disagrees
  and the correction couldn't be shown.
- `lag` is how long ago the first word that isn't showing was heard, and `waiting_words` counts those
  words. No speech is skipped to catch up, so the lag grows while it's too fast to read.
- `corrections_given_up` counts the corrections so far that couldn't begin within their time limit.

| Setting | Default | What it is |
|-|-|-|
| `line_width` | | The width of a line, in the words' unit. |
| `space_width` | 1 | The width of a space. Set it if you measure in pixels. |
| `max_lines` | 2 | How many lines show at once. |
| `min_reading_time` | 2s | How long a line stays up after it last changed. |
| `time_per_word` | 200ms | How long the top line stays at the top, for each of its words. |
| `hold_time` | 300ms | How long a guess has to stay the same before it's shown. |
| `max_hold_time` | 1s | When a word that keeps changing is shown anyway. |
| `frozen_corrections` | `:wording` | What a frozen line takes from a final result: `:nothing`, changes of words or speaker, or `:everything`, with case and punctuation too. |
| `clear_after` | 5s | How long a silence lasts before the lines scroll away, or `none`. |
| `correction_time_limit` | `none` | Turns on sending corrections, and says how long after its final result one may still begin. |
| `minor_words` | `[]` | Words such as "uh" and "the" that aren't worth sending a correction for. |

## Wiping the screen
`wipe` takes off the lines that are showing, open or frozen, speech or correction. It doesn't wait for
a silence, a final result or `time_per_word`. The waiting words that are due appear in the same view,
on new lines, and those that are being held back appear when they would have. Line numbers go on.

The utterance goes on too, and the transcript stays as it is. Wiped lines count as lines that have
left: their words aren't shown again, a change to them that was being held back comes too late, and a
final result that disagrees with them sends a correction if those are on. If that change was another
speaker's reply, the reply is new speech.

There's a limit. **Even a wiped line gets its `min_reading_time`.** One that changed more recently is
frozen, and leaves in the first call after it has had that time, and any below it wait for it. So keep
calling `advance`. Meanwhile it takes no words and no corrections, though a final result still sets
its statuses and its mark, and new words go below it if there's room.

## Which corrections are shown
The last line is *open* until it's wiped or a word is due that can't go on it, and then it's *frozen*.
- The open line takes a partial result's correction once that has held still, and a final one's at
  once. Words that no longer fit go on to the next line.
- A frozen line only takes a final result's corrections, in place, and only those that fit.
- No correction is shown if it would move a word between lines in any other way, empty a line, or
  change one that has scrolled off. The transcript still gets it.
- So a frozen word that the recognizer reorders stays where it is. If "I think we really / should"
  is settled as "I think we should really go", the second line reads "should go".

## Punctuation that stands alone
French puts a space before "?" and "!", so `split_words` gives those as `Word`s of their own. They're
shown, take room and count in `waiting_words`, but only the real words are aligned. So when "Tu viens ?"
becomes "Tu viens demain ?", "demain" is new speech, and is held back and shown as it would be with no
space. A line is never marked for missing punctuation.

There's a limit. The punctuation itself may be shown again, or not at all. A "?" that can't be taken
off its line stays there and ends up outdated, and another follows the new words. A hyphen or a sign,
such as "-" or "%", counts as a word.

## When a word is missing
If a final result inserts a word that can't be shown, as the "not" of "not guilty" on a full line, that
line's `has_missing_words` is true until it leaves. The mark changes no line's words or timing. A
replaced word needs none, since it's outdated, and nor does a reordered one that stays where it was.
Partial results set no mark. If the word is also among those that the result stops short of, nothing
tells whether it has moved earlier or is being carried over, so the line is marked, perhaps needlessly.

There's a limit. A line that has already left can't be marked, and the mark doesn't keep one up, so a
line that's due to leave in that very call goes unmarked too. Only the transcript has the word then,
unless a correction is sent.

## When the right words came too late
Set `correction_time_limit`, and a viewer who read "the man guilty of" is sent "man not guilty" on a
line whose `is_correction` is true. Each final result is compared with its utterance as the viewer
reads it: the lines that have left, as they last looked, then the showing lines, after what can be put
right in place, then the waiting words. Partial results send nothing.
- **What needs one.** Each place where words were replaced, inserted or dropped, except for differences
  only of case, punctuation or speaker, last words that the result only stops short of, and places where
  all the old and new words are minor. Minor words match whatever their case and punctuation.
- **What it says.** The result's words for that place, exactly as given, with the word on each side
  unless it's another speaker's. With no words it isn't sent. Those that overlap or touch become one.
- **Where it goes.** After the result's own words, and before later speech that isn't showing yet. It
  starts a new line, wraps like speech, and is confirmed and frozen at once. It's only a copy, so the
  lines that were wrong and the transcript stay as they are.
- **When it's given up.** Its words count as waiting from when the result arrived. If it hasn't begun
  by the first call more than the time limit after that, it's dropped and counted. One that has begun
  is shown to its end.

There's a limit. Where words are repeated or reordered, the comparison matches as many as it can in
order: those that both versions start with, then those that both end with, and then the earliest. So a
correction may be for another copy of a word than the one that changed, and a reordered word counts as
dropped in one place and inserted in another, even if it only passed a minor word. Words that a result
leaves over match none of its own. If the next utterance starts with them, they all count as its words,
so when "I think that works" is left over and it goes on "I move that we close", "I move" may be sent.

## When the last words are rewritten as fewer
Recognizers often turn "ten thirty a m" into "10:30am". When a result puts fewer words, but at least
one, in the place of the last words shown, those few stand for all of them. Whatever later results of
that utterance have after them is new speech, whether or not the rewriting can be shown, and even if
it repeats a replaced word. The exception is a replaced word that's the very first to be added, as
when "twenty five dollars" becomes "25" and then "25 dollars". It has come back, along with any that
follow it as they did before, and isn't shown twice.

There's a limit. If one result both rewrites a speaker's words and adds more, nothing tells them apart,
so as many of its words as were replaced are taken for the rewriting. When a frozen "ten thirty a m"
goes straight to "10:30am unless", "unless" only appears if the final result's correction fits. The
same goes for "10:30am" becoming "10:45am unless". What later results add does appear, and the
transcript has every word.

If the few end in the last word shown, as in "25 dollars", nothing comes back: all that later results
add is new speech, within the same limit.

If a result cuts a guess short for a moment at a word that occurs twice, it may be taken to end at the
later one. The shown words between the two can then appear again.

## When another speaker replies
If a result replaces or drops the last words shown and then goes on to another speaker, that reply is
a correction if it can be shown. Otherwise it's new speech, and the old words keep their speaker. So
when a frozen "ten thirty a m" goes straight to "10:30am" and Ben's "Sounds good", he gets a new line.

There's a limit. A reply that shares a word with those that were replaced or dropped may be the same
speech under another label, and is taken for that. If Ben says "what a plan" there, the "a" that's
showing counts as his, and "what" is a correction that's too late. That also goes for a shared word in
a turn after his, in the same result. And if some of the replaced words were already Ben's, his new
ones are their corrections, which may be too late too.

## When words are carried over
Some recognizers finalize only the start of a guess, and begin the next utterance with the rest. Those
leftover words aren't shown again, even if they come back one at a time. If a later result adds,
right after a single different word, the leftover word that was due next, the different word was
misheard. So in "we", "we well", "we well start", "well" is a correction of "will", and the leftovers go
on coming back. If "well" had already been shown as new speech, it stays until it can be taken off.

There's a limit. After two different words in a row, or an extra one as in "we uh will", the rest is
new speech, and is shown again. That can also happen if a word is misheard as a later leftover word.
And an utterance that does go on differently has its first different word taken for a correction if
the next happens to be the one that's due, as when "I think that" comes back as "I", "I move", "I move
that". The rule doesn't apply to words that come in the utterance's first result.

A final result with no words abandons its guess. If that guess's first word has left the screen when
the next utterance starts, nothing is carried over, and all of that utterance is new speech. A wiped
line counts as having left, even while it's still up. So there's a limit here too: if the recognizer
does start again with the same words, they're shown again.

## What's proved and what's tested
These are proved, for every call that returns.

**Lines**
- There are at most `max_lines` lines, and each fits its width or is a single word.
- All of a line's words have the same speaker label, even after a correction.
- A line only leaves once it has read the same for the minimum reading time, even if it's wiped.
- A frozen line stays frozen, and only a final result can change its words.
- A word on a frozen line never moves to another line. What's proved is that no single call takes a
  word off a frozen line and adds it to another frozen line, a line below or the waiting words. A sent
  correction may copy it. That no later call shows it again is only tested.

**Speech**
- New speech ends up showing or waiting, in order and after all earlier speech. That's proved of a
  result that starts an utterance, and of one that only adds to the words that have been shown or are
  waiting. It has to have those exactly as the captions do, even in case and punctuation. It isn't proved
  just after words were left over, or while a reordered word is waiting. That a result shows no word
  twice is only tested.
- `advance` and `wipe` lose, repeat and reorder no word of speech, showing or waiting. If a change to
  the open line is being held back, what becomes of that line's words and of the change is only tested.
- Words only wait for room or for a guess to settle. Either the box is full and its top line is still
  being read, or the next word or a change before it was guessed less than `hold_time` ago and `lag` is
  under `max_hold_time`. `waiting_words` counts them, with the words of sent corrections.

A word that's taken for a change to the words already shown isn't waiting. So `lag` and `waiting_words`
leave it out, and nothing proves that it appears soon, or at all.

**Wipes**
- A wipe freezes every line that's showing, and no later call adds a word to one or takes one off.
- Each of those lines leaves in the first call in which it, and any above it, has had the minimum
  reading time. That a final result can't restart that time is only tested.

**Sent corrections**
- A correction's line is frozen, its words are confirmed, and no call changes them or adds to them.
- A correction is given up only if it hasn't begun and is past its time limit, and then it's counted.
  That's proved of the step that gives them up. That every call takes that step, and puts the count in
  the view, is only tested.

**The transcript and the time**
- Each final result is added to `transcript` exactly as it was given, and no other call changes it.
- A call fails only if its time goes back, and then it changes nothing.

The proofs rely on the package to work out four things, which are only tested: which spellings are the
same word, which words belong to the current utterance, whether speech or a sent correction goes next,
and when a word was heard or guessed and a line reached the top. It isn't proved that a call never
panics. Some checks of the package's own bookkeeping run on every call, and would panic if they failed.

These are only tested, with examples and with generated recognizers that a simulated viewer watches.
REVIEWS.md has cases where some of them fail, which the owner has accepted as limits.
- A word that stays on a frozen line isn't shown again on another, even if the recognizer reorders
  it. The exception is a word that counts as new speech, as the second "the" does when "the cat"
  becomes "a cat on the mat". NOTES.md lists those cases.
- A new result neither loses nor repeats the waiting words of earlier utterances.
- New speech is shown once and in order when the words before it are revised. But words that take the
  place of shown ones count as their corrections, and may be too late to show.
- The words that later results add after a rewriting are held back, counted as waiting, and shown once
  and in order. They're also shown if they repeat words that an earlier result dropped.
- Another speaker's reply in the place of the last words shown is held back, counted as waiting, and
  shown once and in order, and the words that it replaced don't get that speaker's name.
- The words that a final result stops short of aren't shown again if the next utterance starts with
  them, even if single ones are misheard or are then said again, and use up none of its words if it goes
  on differently. An abandoned guess whose first word has left uses up none at all.
- A word that a result drops from more than 16 words above the screen is new speech if it comes again.
- Punctuation that stands alone costs no word of new speech. With one speaker, and room for it, it
  changes no word, status or mark. Words added before it are timed as they are with no space.
- Guesses that the open line has shown and replaced don't change what later results show.
- A `:confirmed` word agrees with the final result, and one that disagrees is `:outdated`.
- A final result marks each showing line that it has more words for than can be shown, and no other.
  The exception is a needless mark for a word that may be being carried over. Nothing else sets or
  clears a mark.
- With corrections on, every word of a final result reaches the screen, in its place or in a correction,
  unless it's minor, is only punctuation, or its correction is counted as given up.
- A correction has only consecutive words of one final result. Which ones are sent, in what order and
  when they're given up is checked against a plain model, where no word is repeated or reordered.
- A result that leaves a line reading the same doesn't restart its reading time.
- What's said above of new speech, reordered words, rewritings, replies, leftovers and sent corrections
  also holds when the screen is wiped, so later results don't show a wiped word again, unless its
  guess was abandoned.
- The value of `lag`, holding back, `time_per_word`, clearing and wiping, frame by frame against a plain
  model.
- The alignment, which corrections are chosen, and `transcript_text()`.

## Speed
A call's work grows with the length of the current utterance. On one core, a partial result took
about 3 µs in utterances of 20 words, and 0.2 ms on average in one of 3,000 (test/long_sessions.stet).
That took up to twice as long with a number rewritten every 12 words, or a "?" that stands alone.
A revision that rewrites most of a long utterance takes time and memory in proportion to the square
of its length, and with corrections on, such a final result takes twice as long. The transcript is
kept in memory.
