# Notes
README.md explains the terms, and gives the limits that the owner has accepted.

## Rules that must always hold
1. A word on a frozen line never moves to another line, even over several results. The owner accepts
   one limit on this. A final result that inserts or changes a word may be matched with later copies
   among the carried-over words. Words can then be taken off a frozen line, and shown again by the
   next utterance.
2. Every line stays up for the minimum reading time, even if it's wiped.
3. A new speaker starts a new line, and no word that appears after a wipe joins a line from before it.
4. The saved transcript exactly matches the final results, including changes that came too late to
   display.
5. The captions fit their box. Only a word that's wider than a whole line sticks out, on a line of
   its own.
6. No word of speech is skipped, repeated or shown out of order because the display is behind or the
   screen is wiped, and none is lost to punctuation that stands alone.
7. After a rewriting, the new speech that later results add reaches the screen, once and in order. The
   owner accepts that this can rarely fail if the rewriting also changes the speaker.
8. If a final result has a word for a showing line that the viewer will never see, the view says so,
   by an outdated word or by that line's mark, even when words are carried over.
9. With corrections on, every word of a final result reaches the screen, in its place or in a
   correction, unless it's minor or its correction is counted as given up. Punctuation isn't a word.
10. A correction has only consecutive words of one final result, and never shares a line with anything
    else. It's a copy, so rule 1 doesn't count its words as having moved.

## Other rules
### Which word is which
- A word is the same word if it's spelled the same, apart from case and the punctuation around it, and
  keeps its order among the others. If it's unclear whether a word was said again or had words inserted
  before it, it's taken to be the same word.
- The punctuation around a word is any script's stops, quotes and brackets, and a dash or an ellipsis.
  A hyphen, a sign or anything inside a word is part of it, as in "-5", "A-", "C#" and "we'll".
- Case doesn't depend on the language. So "iyi" and "İyi" are different words, as are "straße" and
  "STRASSE".
- A word that one result moves past others that the previous result had is the same word. If it can't
  leave its line, it stays there, ends up outdated, and isn't shown again. So if "I think we really /
  should" is settled as "I think we should really go", the second line reads "should go". It's taken for
  new speech, and does appear again, if:
  - a new word takes its place or comes in between, as when "the cat" becomes "a cat on the mat"
  - an earlier result had dropped it
  - it was a stammer, as in "I I think"
  - more than 16 later words have scrolled off or been wiped, not counting punctuation.
- If a result only stops short of the shown words, and they can't be taken off the screen, as many of
  that speaker's next words are taken for their repairs. If a later result restores them, they aren't
  repeated.
- A result that adds a dropped word and also changes an earlier one, as when "2525 dollars" becomes
  "2,525 dollars and nobody", may have its new words taken for repairs.
- Only one utterance is open at a time, whoever is speaking.

### Timing
- A result that only changes a waiting word's case or punctuation doesn't restart its hold time. A change
  of speaker does.
- New words wait behind a repair that's being held back, for at most `max_hold_time`.
- A word that a repair pushes off the open line is hidden until there's room for a new line. For `lag`,
  it counts as heard when the next waiting word was, or if there's none, when it was pushed off.
- Lines aren't cleared while any word is provisional or waiting, and an empty final result doesn't end a
  silence.

### Repairs
- Changed words that are next to each other make one repair, which is shown whole or not at all. So do
  both ends of a move along a line. But a reply's repairs are apart from the replaced words before it.
- A frozen line changes its speaker only if all its words do, and either their repair is shown or the
  result keeps some word and relabels it in the same way. Otherwise the mislabeled words are outdated.
- A word that's inserted at a line break goes on the later line, or else marks that one.

### Marks
- A mark lasts until its line leaves, and changes no line's words or timing.
- A replaced word needs no mark. But if "man" is settled as "young woman" and there's no room, "man" is
  outdated and the line is marked too, since one of the two was inserted.
- An inserted word leaves no mark if it has only moved later, even from a line that has left. Nor does it
  if it's showing further on, outdated, unless that copy is left over, or a new word has taken its place
  before the last word that's kept.

### Corrections
- Only a final result sends them. It's compared with its utterance as the viewer reads it: the lines that
  have left, as they last looked, then the showing lines with their repairs, then the waiting words.
- The comparison matches as many words as it can in order: those that both versions start with, then those
  that both end with, and then the earliest. A reordered word counts as dropped in one place and inserted
  in another, even if it only passed a minor word. Leftover words match none of the result's own, and if
  they're carried over, they all count as the next utterance's words.
- Each place where words were replaced, inserted or dropped needs one, unless it differs only in case,
  punctuation or speaker, or all its old and new words are minor, whatever their case and punctuation.
  Last words that the result only stops short of need none, but any word in their place replaces them all.
- A correction has the result's words for its place, exactly as given, with the word on each side unless
  it's another speaker's. With no words it isn't sent.
- A dropped word belongs to the speaker that it was shown under. If neither neighbor is theirs, and the
  result has relabeled one that was, it's taken to have been relabeled too.
- Corrections that overlap or touch become one, even if they're two speakers'. The second speaker still
  gets a new line, but they begin, or are given up and counted, as one.
- A correction comes after its result's own words, and before later speech that isn't showing yet. It wraps
  like speech. Once it's due, it freezes the open line, which stays frozen even if it's given up.
- Its words count as waiting from when its result arrived. It's given up in the first call more than the
  time limit after that, unless it has begun, and then it's shown to its end.

### Wipes
- A wipe takes off every showing line, speech or correction, without waiting for a silence, a final result
  or `time_per_word`. Waiting words that are due appear in the same view, and those that are being held
  back appear when they would have.
- A wiped line counts as having left, even while it's still up, except that a final result sets its
  statuses and its mark. New words go below it if there's room.
- A repair that was being held back for a wiped line comes too late. Words that were waiting only behind it
  are due at once, and one that was only waiting to move along that line stops waiting. A reply in it
  becomes new speech, and is due when the repair was.

### Rewritings
- A rewriting puts fewer words, but at least one, in the place of the last words shown. Those few stand for
  all of them. Whatever later results of that utterance have after them is new speech, whether or not the
  rewriting can be shown, and even if it repeats a replaced word.
- The exception is a replaced word that's the very first to be added, as when "twenty five dollars" becomes
  "25" and then "25 dollars". It has come back, along with any that follow it as they did before, and isn't
  shown twice. But if the few themselves end in the last word shown, nothing comes back.
- A rewriting still holds after a result that drops it or goes back on it, if the few then return. It's
  forgotten once the open line has been repaired for all the words that it replaced.
- A result that only moves the last shown words earlier hasn't rewritten them.

### Replies
- When a reply is new speech, the words that it replaced or dropped keep their speaker.
- A reply that's already new speech may share a word with the replaced ones in a later result. Once
  "10:30am" and Ben's "sounds" have made his words new speech, all of "sounds like a plan" is shown. So
  if they were really Ana's, as in Ben's "25" and then "25 dollars", "dollars" is shown again.
- A partial result that only cuts the last one short doesn't make a reply of words that were taken for
  repairs. The next result does, if it doesn't restore the rest.

### Leftover words
- Leftover words that can't be taken off the screen are outdated. If the next utterance starts with the
  first of them within two seconds, they become its provisional words. Those that it doesn't repeat use up
  none of its words.
- Its first result is matched with them up to the first difference, or further if it has more than half
  of them. After that point, they come back as a rewriting's replaced words do, even one at a time.
- They also come back past a misheard word. That's a single different word, right after which a later
  result adds the leftover word that's due next. So in "we", "we well", "we well start", "well" is a repair
  of "will". If it had already been shown as new speech, it stays until it can be taken off. This doesn't
  apply to words that come in the utterance's first result.
- A final result with no words, or only punctuation, abandons its guess. Nothing of that guess is carried
  over if the first word that was shown for it has left when the next utterance starts.

### Punctuation that stands alone
- It goes with the word before it. It's held back no longer than that word, and stays as it is if that word
  can't be repaired. A frozen line only takes a change of it under `:everything`, or along with another
  repair. No repair leaves a line with nothing else.
- No line is marked for it, and no correction is sent for it.
- A partial result that has nothing else isn't shown while leftover words may yet be carried over.

### The transcript
- An empty final result is saved in it.
- An empty speaker label is a speaker like any other, but `transcript_text()` writes no name for it.
