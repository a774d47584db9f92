# Notes

## Open questions
- SPEC.md gives no sample export, so the shapes of stamps, the column names and the layout of the phrase table are guesses.

## Rules that must always hold
1. A date mentioned inside a sentence never starts a new entry.
2. Every character of a notes cell is accounted for in an entry or a marked copy.
3. A job's waiting periods add up to its whole time open.
4. Pasting an old note back in never changes who a job is waiting on.
5. Each day is charged to whoever the notes last said the job was waiting on, whether they were added at the top or the bottom.
6. My export and my phrase table are never overwritten.
