# Notes

## Open questions
SPEC.md is a short brief. These are the readings that were chosen where it's silent.
- **When is a line frozen?** As soon as a word is due that can't go on it, because the line is full
  or the speaker has changed.
- **May a frozen line be corrected?** Yes, but only by a final result, and only in place.
- **When does the reading time start?** When the line last changed, so its last word and any
  correction get the whole time too.
- **May words be skipped to catch up?** No. The display falls behind, and says how far.
- **Can two utterances be open at once?** No. There's one recognizer, and each word has a speaker
  label. Every result replaces the last partial, and a final one ends the utterance.

## Rules that must always hold
1. A word on a frozen line never moves to another line.
2. Every line stays up for the minimum reading time.
3. A new speaker starts a new line.
4. The saved transcript exactly matches the final results, including corrections that came too late
   to display.
5. The captions fit their box. Only a word that's wider than a whole line sticks out, on a line of
   its own.
6. No word is skipped, repeated or shown out of order because the display is behind.
