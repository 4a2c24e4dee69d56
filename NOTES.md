# Notes

## Rules that must always hold
1. A word on a frozen line never moves to another line, even over several results. The owner
   accepts one limit on this. A final result that inserts or changes a word may be matched with later
   copies among the carried-over words. Words can then be taken off a frozen line, and shown again by
   the next utterance.
2. Every line stays up for the minimum reading time, even if it's wiped.
3. A new speaker starts a new line.
4. The saved transcript exactly matches the final results, including corrections that came too late
   to display.
5. The captions fit their box. Only a word that's wider than a whole line sticks out, on a line of
   its own.
6. No word of speech is skipped, repeated or shown out of order because the display is behind.
7. Once a result has rewritten the last shown words as fewer, the new speech that later results add
   reaches the screen, once and in order.
8. If a final result has a word for a showing line that the viewer will never see, the view says so,
   by an outdated word or by that line's mark, even when words are carried over.
9. With corrections on, every word of a final result reaches the screen, in its place or in a
   correction, unless it's minor or its correction is counted as given up. Punctuation isn't a word.
10. A correction that's sent has only consecutive words of one final result, and never shares a line
    with anything else. It's a copy, so rule 1 doesn't count its words as having moved.
11. A wipe loses no waiting word, and makes none appear twice.
12. A word that appears after a wipe never joins a line from before it.
13. Punctuation that stands alone never costs the viewer a word of new speech.

## Other rules
- A word is the same word if it's spelled the same, apart from case and the punctuation around it, and
  keeps its order among the others. If it's unclear whether a word was said again or had words inserted
  before it, it's taken to be the same word, even though the inserted words may then be too late to show.
- A line's reading time starts when it last changed, so its last word and any correction get the whole
  time too. A result that leaves it reading the same doesn't restart it.
- Only one utterance is open at a time, whoever is speaking. Every result replaces the last partial one.
- A word that was waiting only to move along a wiped line has been shown there, so it stops waiting.
- Words that were waiting only behind a held-back change to a wiped line are due at once.
- A mark that stands alone is punctuation. So if "Bonjour" is settled as "Bonjour !", no correction is
  sent, and the "!" may never be shown. But punctuation inside a word makes it another word, as in
  "well" and "we'll".
- Such a mark goes with the word before it. It's held back no longer than that word, and stays as it is
  if that word can't be corrected. A frozen line only takes a change of it under `:everything`, or along
  with another correction. No correction leaves a line with only such marks.
- Such marks don't count among the 16 words below. A final result that has nothing else abandons its
  guess, and a partial one isn't shown while leftover words may yet be carried over.
- Two speakers' corrections become one if they touch. The second speaker still gets a new line, but
  they begin, or are given up and counted, as one.
- A dropped word belongs to the speaker that it was shown under. If neither neighbor is theirs, and
  the result has relabeled one that was, it's taken to have been relabeled too.
- A correction that's due freezes the open line, which stays frozen if the correction is given up.
- If a result has any word in the place of the last ones shown, it has replaced them all, and hasn't
  only stopped short. So they all have to be minor for no correction to be sent.
- If "man" is settled as "young woman" and there's no room, "man" is outdated and the line is marked
  too, since one of the two was inserted.
- A reply that's already new speech may share a word with the replaced ones in a later result. Once
  "10:30am" and Ben's "sounds" have made his words new speech, all of "sounds like a plan" is shown. So
  if they were really Ana's, as in Ben's "25" and then "25 dollars", "dollars" is shown again.
- The leftover word that's due next after a different word is the one after the word that it stands
  for, as "start" is in "we well start". So an extra word, as in "we uh will", isn't a misheard one.
- A word that one result moves past others that the previous result had is the same word. If it can't
  leave its line, it stays there, ends up outdated, and isn't shown again. It's taken for new speech,
  and so does appear again, if:
  - a new word takes its place or comes in between, as when "the cat" becomes "a cat on the mat"
  - an earlier result had dropped it
  - it was a stammer, as in "I I think"
  - more than 16 later words have scrolled off or been wiped.
- A word that a final result inserts leaves no mark if it has moved later in that way, even from a line
  that has left. Nor does it if it's showing further on, outdated, unless a new word has taken its
  place there, before the last word that's kept, or it's among the words that are left over.
- If a result only stops short of the shown words, and they can't be taken off the screen, as many of
  that speaker's next words are taken for their corrections, and may be too late to show.
- If a result only cuts the last one short and a later one restores those words, the shown ones among
  them aren't repeated.
- A partial result that only cuts the last one short doesn't make a reply of words that were taken for
  corrections. The next result does, if it doesn't restore the rest.
- A result that adds a dropped word and also changes an earlier one, as when "2525 dollars" becomes
  "2,525 dollars and nobody", may have its new words taken for corrections.
- A rewriting still holds after a result that drops it or goes back on it, if the few then return.
  But it's forgotten once the open line has been corrected for all the words that it replaced.
- A result that only moves the last shown words earlier hasn't rewritten them.
- Changed words that are next to each other make one correction, which is shown whole or not at all.
  So do both ends of a move along a line. But a reply's corrections are apart from the replaced words
  before it.
- New words wait behind a correction that's being held back, for at most `max_hold_time`.
- The punctuation around a word is any script's stops, quotes and brackets, and a dash or an ellipsis.
  A hyphen or a sign is part of the word, as in "-5", "A-" and "C#".
- Case doesn't depend on the language. So "iyi" and "İyi" are different words, as are "straße" and
  "STRASSE".
- A change of case or punctuation doesn't restart a waiting word's hold time. A change of speaker does.
- A word that a correction pushes off the open line is hidden until there's room for a new line. For
  `lag`, it counts as heard when the next waiting word was, or if there's none, when it was pushed off.
- A frozen line changes its speaker only if all its words do, and either their correction is shown or
  the result keeps some word and relabels it in the same way. Otherwise the mislabeled words stay, and
  are marked as outdated.
- A word that's inserted at a line break goes on the later line, or else marks that one.
- If a final result stops short of words that can't be taken off the screen, they're marked as
  outdated. If the next utterance starts with the first of them within two seconds, they become its
  provisional words, and aren't shown again. Those that it doesn't repeat use up none of its words.
  Its first result is matched with them up to the first difference, or further if it has more than
  half of them. After that point, they only come back as a rewriting's replaced words do, or past a
  misheard word (README.md).
- If that first result mishears the first leftover word, puts another before it or gives it to another
  speaker, or if an empty final result comes in between, the leftovers stay outdated and are shown again.
- If the next utterance starts after the first word of an abandoned guess has left or been wiped, none
  of that guess is carried over (README.md). Its first word is the first that was shown for it.
- An empty final result is saved in the transcript, and doesn't end a silence.
- Lines aren't cleared while any word is provisional or waiting.
- An empty speaker label is a speaker like any other, but `transcript_text()` writes no name for it.
