# Reviews
These have been fixed since, and their cases are in tests/:
- From the first review, bugs 1, 2 and 4, bug 3 where the ending only gains a "!", and the abandoned
  guess that takes the next scene's first word.
- From the second, bugs 1, 2 and 4.

The owner has accepted the other findings as limits.

## 2027-01-09, at cc3a188
Four bugs were found. The transcript isn't at issue in any of them.

In the cases, the width is 32, a word is as wide as its letters, and the other settings are the
defaults. Ana speaks, texts are split at spaces, and time is let pass every 0.1 s. A slash separates
the lines, and # marks an outdated word.

### What was tried
All through a caller that isn't committed.
- About 70 sessions by hand: wipes (repeated, early, with a backlog), replies, relabeling, empty and
  repeated results, punctuation, and the limits that README.md and NOTES.md name.
- 94,000 sessions of English text with revisions, two speakers and wipes, following each word. About a
  dozen lost or repeated a word, mostly one said twice or after a guess that stopped short.
- 16,000 sessions that carry words over, compared with the known text. These found bug 2.
- 200,000 wild sessions with mixed settings and corrections on. None panicked or stuck, and each
  showed every word of its final results at least as often as it was said.
- A final result of 100,000 words (0.1 s), and one that changes all of 10,000 (0.9 s).
- `stet test --thorough --for 3m`, which passed.

### Bugs, worst first
**1. Speech is lost or stalls, with no warning, when guesses end in a mark that stands alone.** French
puts a space before "?" and "!", so `split_words` gives such marks.
- Input: the partial result "Tu viens ?" at 0 s, and a wipe at 3 s. Then the partial results "Tu viens
  demain ?" at 3.5 s and "Tu viens demain soir ?" at 4 s, and the final result "Tu viens demain soir
  avec nous ?" at 5 s.
- Right: "demain" appears at 3.8 s, and the screen ends up with "demain soir avec nous", as it does
  with no space before the "?". The utterance goes on after a wipe, and NOTES.md says that such a mark
  is punctuation and not a word.
- Seen: the screen stays empty from 3 s on, with no lag and no words waiting. A longer sentence lost
  all of its 13 further words. With corrections on, they only come after the final result, as a
  correction.
- Input, with no wipe: "Tu viens ?" at 0 s. From 0.5 s, a partial result every 0.2 s adds a word before
  the "?", up to "Tu viens demain soir avec nous chez mes parents pour le repas ?" at 2.3 s.
- Right: each word counts as waiting, and appears after `hold_time`, so "demain" is up at 0.8 s. No
  word may be held back past `max_hold_time`, and SPEC.md says that the view tells how far behind it is.
- Seen: the screen reads "Tu viens ?" until 2.6 s, with no lag and no words waiting, and then all ten
  words appear at once. It lasts for as long as the speaker keeps that pace.

**2. Words move off a frozen line, or are wrongly outdated, when carried-over words come back one at a
time and the last of them is said again.** No word is misheard or revised here.
- Input: the partial result "that is all the news for today next is the budget" at 0 s, and the final
  result "That is all the news for today." at 1 s. Then the partial results "next", "next is", "next is
  the" and "next is the budget" at 1.1 to 1.4 s, and "next is the budget this budget is late" at 2 s.
  The screen reads "next is the budget this budget / is late", with line 1 frozen. The final results are
  "Next is the budget." at 3 s and "This budget is late." at 4 s.
- Right: "next is the budget this budget / is late.", all confirmed, as with "this report". A word on
  a frozen line never moves to another (SPEC.md), and leftovers aren't shown again (README.md).
- Seen: at 3 s "this budget" leaves the frozen line. At 4 s the screen reads "next is the budget /
  #is #late This budget is late."
- Input: the partial result "now for the weather tomorrow thunderstorms and" at 0 s, and the final
  result "Now for the weather tomorrow." at 1 s. Then the partial results "thunderstorms" at 1.1 s,
  "thunderstorms and" at 1.2 s and "thunderstorms and hailstones and flooding" at 2 s. The final results
  are "Thunderstorms and hailstones." at 3 s and "And flooding." at 4 s.
- Right: "thunderstorms and hailstones and / flooding.", all confirmed, since the final results agree.
- Seen: "thunderstorms #and #hailstones and / #flooding And flooding."

**3. Carried-over words are all shown twice if the final result also tidies its own ending.**
- Input: the partial result "the meeting is at ten thirty we will start with the budget" at 0 s. The
  final results are "The meeting is at 10:30." at 1 s and "We will start with the budget." at 2 s.
- Right: "we will start with the budget" is confirmed where it stands, as it is after "The meeting is
  at ten thirty." README.md says that leftovers aren't shown again, and none of the exceptions there
  or in NOTES.md applies.
- Seen: at 2.3 s the screen reads "#will #start #with #the #budget We / will start with the budget."
- The same happens to "good morning um we will start with the budget" after "Good morning.", and to
  "bonjour à tous nous allons parler du budget" after "Bonjour à tous !".

**4. A mark that stands alone is reported as a missing word.**
- Input: the partial result "bonjour à tous et bienvenue dans cette émission" at 0 s, and the final
  result "Bonjour à tous ! Et bienvenue dans cette émission." at 1 s.
- Right: no line is marked. Every word is showing, and NOTES.md says that the "!" is punctuation.
- Seen: line 0 has `has_missing_words`, so the viewer is told that they've missed something.
- Where there's room, as in "bonjour à tous et bienvenue / ensemble", the "!" is put into the frozen
  line, though `:wording` takes no changes that are only of punctuation.

### For the owner to decide
These are known limits, or could be meant, but each could hurt a viewer. A wipe makes the first four
likelier, since it puts the newest and least settled words out of reach. Unless it says otherwise, each
case starts with a partial result at 0 s and a wipe at 3 s, and the view gives no sign of the loss.
- **A wiped last word can swallow the speech up to its next use.** After "we went to the", the final
  result "We went to a big store in the middle of town." shows only "middle of town."
- **Wiped words that are dropped use up new ones.** After "I think you know" and then the partial result
  "I think", the final result "I think they never paid." shows only "paid."
- **So do wiped words that are rewritten.** After "we meet at ten thirty a m", the final result "We meet
  at 10:30am unless it rains." shows nothing. Nor does "We meet at 10:30am." with Ben's "What a plan."
- **An abandoned guess takes the next scene's first word,** however long ago it was wiped. After "we will
  start with the budget" and an empty final result at 60 s, "We are live in Paris." at 61 s shows "are
  live in Paris."
- **A wrong speaker is never put right once the line has left,** even with corrections on. Ana's "he paid
  them", settled as Ben's, sends nothing.
- **A wipe can leave captions over the new picture for 2 s** (NOTES.md's first question). A wipe at 1 s
  leaves a final result from 0 s up until 2 s. The waiting words from before the cut then follow it.
- **`max_hold_time` doesn't cover a change to a word that's showing,** unless words wait behind it. With
  no wipe, "the man is" stayed up for 3 s while the guess went between "men" and "mean" every 0.2 s.
- **Leftovers flicker if they come back slowly.** In bug 2's first case, with 0.4 s between the words,
  the open line "next is the budget" shrinks to "next" and grows again.
- **A tall box is slow in a long utterance.** With 1,500 words, late corrections and a number rewritten
  every 12 words, the results took 0.3 s in all with 2 lines, 19 s with 50 and 81 s with 200, at a
  width of 60. README.md's section on speed doesn't mention `max_lines`.

## 2027-01-09, a second look, at fab0382
Four more bugs were found. The code is the same as above, so those four still stand. The cases are
written in the same way, and the transcript isn't at issue in any of them.

### What was tried
All through a caller that isn't committed, and aimed at what the review above left out.
- About 50 sessions by hand, the demo, and README.md's example in a new project after `stet add`.
- 120,000 sessions against a known text, in boxes of 1 to 3 lines: guesses that end in half a word,
  speaker labels that come late or only in final results, one guess settled as several final results,
  and chants of three words. The only faults seen were words shown twice or left outdated, after
  carrying over or a change of speaker. Those that I read were known limits.
- 160,000 sessions that mix edits, rewritings, relabeling, wipes and guesses that stop short for a
  moment, following each word. These found bug 4.
- 90,000 final results with one or two edits, where a wrong screen had to have a mark or an outdated
  word. These found bug 3, and hundreds like bug 1.
- 30,000 wild sessions with long utterances, odd text and extreme settings. None panicked or stuck.
- 3,000 results of one growing utterance: in Cyrillic, of one repeated word, with a backlog, and on one
  endless line. The slowest took under 5 s in all.

### Bugs, worst first
**1. An inserted word is lost with no mark if the carried-over words have the same word.**
- Input: the partial result "he was found guilty of the manslaughter he did not speak" at 0 s. The final
  results are "He was found not guilty of the manslaughter." at 1 s and "He did not speak." at 1.5 s.
- Right: the first line reads "he was found not guilty of the", as it does with "he did then speak", or
  at least it's marked. Rule 8 in NOTES.md says that the view tells of a word that the viewer will never
  see. NOTES.md excuses a word that's showing further on, outdated, but this "not" is another one, and
  ends up confirmed in its own sentence.
- Seen: "he was found guilty of the / manslaughter. He did not speak.", all confirmed, with no mark.

**2. A new word is skipped if the same result drops that word from far back in the utterance.**
- Input: the partial result "no the committee met on Monday to look at every one of the plans that were
  sent in by people from all over town during the last three months of this year and we have" at 0 s. The
  final result at 12 s drops the first "no", and ends in "and we have no money left."
- Right: the last line reads "year and we have no money left.", as it does if the dropped word is "um".
  By then 24 later words have scrolled off, and NOTES.md says that past 16 the word is new speech.
- Seen: "year and we have money left.", all confirmed, with no mark and nothing waiting. It's the same
  if the guess grows a word at a time. With corrections on, "have no money" follows 2 s later.

**3. Right words are outdated, and a sentence is shown twice, if an inserted word is also among the
carried-over ones.** Unlike in bug 3 above, the final result leaves its ending alone.
- Input: the partial result "they will close one the pools people of the town are angry" at 0 s. The
  final results are "They will close one of the pools." at 1 s and "People of the town are angry." at
  1.5 s.
- Right: "they will close one of the pools / People of the town are angry.", all confirmed, as with
  "people in the town". README.md says that leftovers aren't shown again.
- Seen: at 1 s, "they will close one #the #pools / #people of the #town #are #angry". At 2.3 s, "#people
  of the #town #are #angry / People of the town are angry."

**4. Shown words are repeated when a guess is cut short and restored for the second time.**
- Input: the partial result "our mayor met ten pupils at the new school on Monday morning" at 0 s. From
  1 s, these partial results come 0.2 s apart, and the last is the final result at 3 s:
  - "our mayor met 10"
  - "our mayor met 10 pupils at the new school on Monday morning"
  - "our mayor met 10 pupils at their old school on Monday morning"
  - "our mayor met 10 pupils at their"
  - "our mayor met 10 pupils at their old school on Monday morning".
- Right: "our mayor met 10 pupils at their / old school on Monday morning", as when either short result
  is left out. NOTES.md says that shown words aren't repeated if a result only cuts the last one short
  and a later one restores them. No word occurs twice here.
- Seen: at 2.3 s, "new school on Monday morning old / school on Monday morning". The first line is
  frozen, and its first five words end up outdated.

### For the owner to decide
These are known limits, or could be meant, but each could hurt a viewer.
- **Bug 2's loss is the rule for a word that's nearer.** After the partial result "no I told them that we
  have" at 0 s and a wipe at 3 s, the final result "I told them that we have no money left." shows only
  "money left."
- **One empty partial result can lose words that were waiting.** The partial results are "the people of
  this town have been waiting years um you know since nobody ever came" at 0 s, and the same without "um
  you know" at 1 s. After an empty one at 1.2 s, and the last one again at 1.4 s, "since nobody ever"
  never appears, though the three fillers end up outdated. Without the empty one, it does appear.
- **It also resets `lag`.** Eight words that had waited for 4 s were reported with no lag once restored.
- **Carrying over fails if only final results have speaker labels.** The leftovers are then shown twice,
  since the next partial result seems to give them to another speaker.
- **`split_words` splits at no-break spaces.** So "20 000 €" with those can wrap as "20 / 000 €", and
  French typesetting doesn't escape bug 1 of the first review.
- **`split_words` panics if `measure` returns a negative width,** as C's `wcswidth` does for a control
  character. Its signature allows any Int.
