# Notes

## Rules that must always hold
1. A date mentioned inside a sentence never starts a new entry.
   - Without `--stamp`, a line that starts with a date, a person's initials and a colon isn't a mention. It always begins an entry or is in a marked copy.
   - With `--stamp`, an entry starts only where a line matches one of my patterns. Such a line isn't a mention, unless it's unsigned and beneath a word such as "on" that doesn't end a whole copy.
2. Every character of a notes cell is accounted for in an entry or a marked copy.
3. A job's waiting periods add up to its whole time open.
4. Pasting a stamped note back in never changes who a job waits on, whatever word comes before it, and whatever its pattern. Nor does a paste that keeps a `>`. Words with neither are new words. A note that's pasted whole, straight after a stamp or into a sentence, doesn't change the days even if it holds a paste itself. The accepted exceptions are the [limits on pastes](README.md#limits).
5. Each day is charged to whoever the notes last said the job was waiting on, whether they were added at the top or the bottom.
6. My export and my phrase table are never overwritten.
7. A plan or a question never closes a job or changes who it waits on. A plan is a phrase straight after "be", "once", "when", "if", "until" or "unless". A question is a phrase straight before a question mark, unless my table gives it with that mark.
8. A job has the same notes, dates and days whether its line breaks are real or written as my `--line-break` TEXT.

## Other rules
- A date isn't a stamp if the line above ends in a word such as "for", "on" or "until", unless it has initials and a colon. It then starts an entry, with the check "may be part of the sentence above". If the line above is quoted, or ends in a colon, a comma or a word such as "due", the date needs a clear author or brackets.
- Beneath a word such as "for", initials are two or three capitals, with or without full stops, other than AM, PM, ETA, TBC, TBD, NB and a weekday such as SAT.
- A paste beneath such a word is read as one in a sentence, so the words after it are those of the note that pasted it. But it's another entry if it only begins like the note straight above it. So is an untimed one where a second note of its day could be, if it shares no phrase with the first, and stops matching with no punctuation or line break.
- Where the stamps above it all have authors, a date with none doesn't interrupt an unfinished sentence. One word after a dash, as in "14/03/2026 - Update: rang", doesn't count as an author for this, if most of the cell's notes have none. The date still stays in the sentence if it's later than that note's date and its words begin with a small letter. Otherwise it starts an entry, with the check "may be part of the sentence above", and the cell is read as unsigned from there on.
- That note is the one that the date is written in: a pasted note for the dates that came with it, and otherwise the newer note that pasted it.
- Where there are stamps above and they all have authors, a line that ends in a shortened weekday, "a.m." or "p.m." reads as it does without the full stops. Brackets alone aren't an author for this, and nor is a heading such as "Update:".
- A stamp that's only a date, and perhaps a time, may have a paste straight after it in place of its first word. A pasted "02.03.26" isn't its time. If what follows isn't a copy, the line reads as any other.
- A two-digit year is from 1969 to 2068, and so is any year after a month's name. So "5 Mar 0930" has none, but "5 Mar 2015" does.
- A copy has its original's date, time and words, whatever its case, punctuation and wrapping, and may stop short. A paste that starts a line and was edited within a line is another entry, at the old date, but it may run straight into another paste. If its original runs into a paste of another note whose stamp begins alike, it still ends where the next paste starts.
- A paste in a sentence ends where its words stop matching, but leaves a new phrase whole. The rest counts as new words, even if it's an edited paste going on. With no author or brackets, its date has to be no later than the entry's. If it has no time either, and new words follow its first one, that word has to be a phrase.
- A note may be pasted with the copies in it, and its own words beneath those. They're all copies, as far as the words keep matching. Where they stop short in a sentence, the last piece is a copy only if it holds a phrase. If it's pasted whole into a sentence, the sentence may go on in its last line.
- In a sentence, a date that runs straight into lower-case words is a paste only if the original was written that way.
- Lines that match the start of a note, with other lines beneath them, are a copy if a newer note is above them, and they have a time or are out of date order. Otherwise they're another entry.
- Lines that start with `>` are always a copy. Other lines beneath a copy belong to the entry that pasted it.
- On one day, entries go by time, and then outward from the cell's oldest note, those below it first. If nothing shows which way the cell grew, the lower one is later.
- Phrases match whole words in any case. Of two that end at the same word, the longer counts. One straight after "no", "not", "no longer", "can't be" or the like is ignored, with any shorter one inside it. So is any in entry 0.
- A "no", "not yet" or the like doesn't reach a phrase across punctuation, other than a pair of brackets, as in "not (yet) booked". "…", "/" and "•" are punctuation. Quotation marks, a hyphen in a word, and signs such as "*" and "&" aren't.
- It reaches a phrase that starts the next line with a capital, as "Awaiting parts" does, only if it ends in "not" or "be", or has capitals itself, as "Hasn't Been" does. A word that's all capitals doesn't count as having one.
- The words that make a plan reach a phrase as "no" does, through "fully", "yet" and the like, but never across punctuation or to a capitalized phrase that starts the next line. An earlier phrase in the note then counts. A phrase that includes such a word, like "to be booked", counts.
- A negation or a plan reaches through "re-", even if the line is wrapped after it, but not through "re" or "re:".
- A phrase straight before "?" or "yet?" is ignored as one after "not" is. Spaces, line breaks and closing quotation marks may come between. A phrase that the table ends with "?" counts with or without the mark, even as the end of a longer one that's asked about.
- The opening day counts and the closing day doesn't. A day goes wholly to the party of its last phrase.
- Entries from before the opening or after the end add no days. The earlier ones still say who the job starts out waiting on.
- With no opening date, a job opens at its first entry. With no closing date, it closes at a `closed` phrase, unless a later phrase has it waiting again. Days that it's still open after such a phrase are the office's.
- `--as-of` doesn't shorten a job that has closed, but a later closing date is pointed out.
- Each row is its own job, even if its reference is repeated. Blank rows are skipped, and a row with the wrong number of cells stops the run.
- Cells may be separated by commas, semicolons, tabs or bars. A file that isn't UTF-8 is read as Windows-1252, with a warning, but UTF-16 is refused.
- Text that a spreadsheet would run as a formula is written with a `'` before it.

## Other rules, with `--stamp`
These replace the rules above on which dates are stamps.
- A match starts an entry whatever is above it. But straight beneath a word such as "on" or "for", an unsigned one stays in the sentence, and a signed one has the check "may be part of the sentence above". A quoted line doesn't lead in like that, and nor does an ending such as "back on".
- If that word ends a whole copy, an unsigned match starts an entry too, with the same check. A copy is whole unless it has the check "shorter than its original". That entry shows the date order as others do, and the match may be the copy's own original.
- After a pattern that's only a date and time, a paste will do in place of the capital letter. So will a quotation on the next line.
- `{time}` is only the time, so an "at" or a comma before it belongs in the pattern. A zone is "Z", "+01", "+0100" or "+01:00", or the same with a minus.
- `{shortdate}` never matches the start of a date that has a year.
- No word of an `{author}` is one such as "on" or "for", in any case. A full stop ends a word of a name only after three letters or fewer. A weekday before the date is the date's.
- Spaces at the start of a pattern are ignored, and one at its end also matches the end of the line.
- A copy has its original's date, time, author and words, whichever pattern it matches. Its stamp may be wrapped, or be the date, time and author in that order, as in "On 02/03/2026, JS wrote:".
- Beneath another note, "Told JS 02/03/2026: ..." is a word and then a paste, if all of JS's note follows, or whole lines of its words. It isn't a note by "Told JS".
- A stamp with no words after it is a copy of a signed note with that stamp, or of any that has no words. In a sentence, so is one whose own words hold a phrase.
- A line that's only the middle of a wrapped paste starts no entry, unless it could be an older note that the paste's original, further down, had pasted.
- For a short date of 29 February, only leap years count, both in choosing its year and in calling that a guess.
- A line that starts with a full date and matches no pattern has the check "a date in this text may be a stamp" only if, with the cell read without `--stamp`, it has an author or starts an entry.
- A pattern gets no warning if it matches any line, even one that's quoted or that another pattern wins.

## Other rules, with `--line-break`
- A TEXT straight after a real line break, or after another TEXT, makes a blank line.
- A row with nothing in it but TEXTs in its notes is blank.
- A TEXT that only loses to a longer one gets no warning.
