# Notes

## Rules that must always hold
1. A date mentioned inside a sentence never starts a new entry.
   - Without `--stamp`, a line that starts with a date, a person's initials and a colon isn't a mention. It always begins an entry or is in a marked copy.
   - With `--stamp`, an entry starts only where a line matches one of my patterns. Such a line isn't a mention, unless it's unsigned and beneath a word such as "on" that doesn't end a whole copy.
2. Every character of a notes cell is accounted for in an entry or a marked copy.
3. A job's waiting periods add up to its whole time open.
4. Pasting a stamped note back in never changes who a job waits on, whatever word comes before it, and whatever its pattern. Nor does a paste that keeps a `>`. Words with neither are new words. A note that's pasted whole, straight after a stamp or into a sentence, doesn't change the days even if it holds a paste itself. The known exceptions are the [limits on pastes](#limits-on-pastes) and the [cells that have two readings](#cells-that-have-two-readings).
5. Each day is charged to whoever the notes last said the job was waiting on, whether they were added at the top or the bottom.
6. My export and my phrase table are never overwritten.
7. A plan or a question never closes a job or changes who it waits on. A plan is a phrase straight after "be", "once", "when", "if", "until" or "unless". A question is a phrase straight before a question mark, unless my table gives it with that mark.
8. A job has the same notes, dates and days whether its line breaks are real or written as my `--line-break` TEXT.

## Other rules
- A date isn't a stamp if the line above ends in a word such as "for", "on" or "until", unless it has initials and a colon. It then starts an entry, with the check "may be part of the sentence above". If the line above is quoted, or ends in a colon, a comma or a word such as "due", the date needs a clear author or brackets.
- Beneath a word such as "for", initials are two or three capitals, with or without full stops, other than AM, PM, ETA, TBC, TBD, NB and a weekday such as SAT.
- A paste beneath such a word is read as one in a sentence, so the words after it are those of the note that pasted it. But it's another entry if it only begins like the note straight above it. So is an untimed one where a second note of its day could be, if it shares no phrase with the first, and stops matching with no punctuation or line break.
- Where the stamps above it all have authors, a date with none doesn't interrupt an unfinished sentence. One word after a dash, as in "14/03/2026 - Update: rang", doesn't count as an author for this, if most of the cell's notes have none. The date still stays in the sentence if it's later than that note's date and its words begin with a small letter. Otherwise it starts an entry, with the check "may be part of the sentence above", and the cell is read as unsigned from there on.
- That note is the one that the date is written in: a pasted note for the dates that came with it, and otherwise the newer note that pasted it.
- Where there are stamps above and they all have authors, a line that ends in a shortened weekday, "a.m." or "p.m." reads as it does without the full stops. Brackets alone aren't an author for this, and nor is a heading such as "Update:".
- A stamp that's only a date, and perhaps a time, may have a paste straight after it in place of its first word. A pasted "02.03.26" isn't its time. What follows has to be a copy.
- A two-digit year is from 1969 to 2068, and so is any year after a month's name. So "5 Mar 0930" has none, but "5 Mar 2015" does.
- A copy has its original's date, time and words, whatever its case, punctuation and wrapping, and may stop short. A paste that starts a line and was edited within a line is another entry, at the old date, but it may run straight into another paste. If its original runs into a paste of another note whose stamp begins alike, it still ends where the next paste starts.
- A paste in a sentence ends where its words stop matching, but leaves a new phrase whole. The rest counts as new words, even if it's an edited paste going on. With no author or brackets, its date has to be no later than the entry's. If it has no time either, and new words follow its first one, that word has to be a phrase.
- A note may be pasted with the copies in it, and its own words beneath those. They're all copies, as far as the words keep matching. Where they stop short in a sentence, the last piece is a copy only if it holds a phrase. If it's pasted whole into a sentence, the sentence may go on in its last line.
- In a sentence, a date that runs straight into lower-case words is a paste only if the original was written that way.
- Lines that match the start of a note, with other lines beneath them, are a copy if a newer note is above them, and they have a time or are out of date order. Otherwise they're another entry.
- Lines that start with `>` are always a copy. Other lines beneath a copy belong to the entry that pasted it.
- On one day, entries go by time, and then outward from the cell's oldest note, those below it first. If nothing shows which way the cell grew, the lower one is later.
- Phrases match whole words in any case. Of two that end at the same word, the longer counts. When one is ignored, as after "no longer" or "can't be", so is any shorter one inside it. No phrase in entry 0 counts.
- A "no", "not yet" or the like doesn't reach a phrase across punctuation, other than a pair of brackets, as in "not (yet) booked". "…", "/" and "•" are punctuation. Quotation marks, a hyphen in a word, and signs such as "*" and "&" aren't.
- It reaches a phrase that starts the next line with a capital, as "Awaiting parts" does, only if it ends in "not" or "be", or has capitals itself, as "Hasn't Been" does. A word that's all capitals doesn't count as having one.
- The words that make a plan reach a phrase as "no" does, through "fully", "yet" and the like, but never across punctuation or to a capitalized phrase that starts the next line. An earlier phrase in the note then counts. A phrase that includes such a word, like "to be booked", counts.
- A negation or a plan reaches through "re-", even if the line is wrapped after it, but not through "re" or "re:".
- Spaces, line breaks and closing quotation marks may come between a phrase and the "?" or "yet?" that makes it a question. A phrase that the table ends with "?" counts with or without the mark, even as the end of a longer one that's asked about.
- The opening day counts and the closing day doesn't. A day goes wholly to the party of its last phrase.
- Entries from before the opening or after the end add no days. The earlier ones still say who the job starts out waiting on.
- With no opening date, a job opens at its first entry. With no closing date, it closes at the first `closed` phrase since it last waited on someone. Days that it's still open after such a phrase are the office's.
- `--as-of` doesn't shorten a job that has closed.
- Each row is its own job, even if its reference is repeated. Blank rows are skipped, and a row with the wrong number of cells stops the run.
- Cells may be separated by commas, semicolons, tabs or bars. A file that isn't UTF-8 is read as Windows-1252, with a warning, but UTF-16 is refused.
- Text that a spreadsheet would run as a formula is written with a `'` before it.

## Other rules, with `--stamp`
These replace the rules above on which dates are stamps.
- A match that starts an entry straight beneath a word such as "on" or "for" has the check "may be part of the sentence above". A quoted line doesn't lead in like that, and nor does an ending such as "back on".
- A copy is whole unless it has the check "shorter than its original". An unsigned entry beneath a whole copy shows the date order, and may be that copy's own original.
- After a pattern that's only a date and time, a quotation on the next line will do in place of the capital letter.
- `{time}` is only the time, so an "at" or a comma before it belongs in the pattern. A zone is "Z", "+01", "+0100" or "+01:00", or the same with a minus.
- `{shortdate}` never matches the start of a date that has a year.
- A full stop ends a word of an `{author}` only after three letters or fewer. A weekday before the date is the date's.
- Spaces at the start of a pattern are ignored, and one at its end also matches the end of the line.
- A copy has its original's date, time, author and words, whichever pattern it matches. Its stamp may be wrapped, or be the date, time and author in that order, as in "On 02/03/2026, JS wrote:".
- Beneath another note, "Told JS 02/03/2026: ..." is a word and then a paste, if all of JS's note follows, or whole lines of its words. It isn't a note by "Told JS".
- A stamp with no words after it is a copy of a signed note with that stamp, or of any that has no words. In a sentence, so is one whose own words hold a phrase.
- A line that's only the middle of a wrapped paste starts no entry, unless it could be an older note that the paste's original, further down, had pasted.
- For a short date of 29 February, only leap years count, both in choosing its year and in calling that a guess.
- A line that starts with a full date and matches no pattern has the check "a date in this text may be a stamp" only if, with the cell read without `--stamp`, it has an author or starts an entry.
- A pattern gets no warning if it matches any line, even one that's quoted or that another pattern wins.

## Other rules, with `--line-break`
- A TEXT straight after a real line break, or after another TEXT, makes a blank line.
- A row with nothing in it but TEXTs in its notes is blank.
- A TEXT that only loses to a longer one gets no warning.

## Rarer limits
[README.md](README.md#limits) has the common ones.

### Limits on files
- One byte that isn't UTF-8 has the whole file read as Windows-1252, with a warning. A curly apostrophe, as in "hasn’t been", then no longer negates a phrase. If the file also has a byte-order mark, its first column isn't found.
- Columns are found by their words, so "Job" and "Job #" are one name. An export that has both is refused, even with `--job-column`.
- A file is refused if it has a quotation mark in an unquoted cell, as in `3" pipe`, if its rows end in CR alone, or if it ends in Ctrl-Z.

### Limits on dates
- "26-03-01" is never read with its year first, and there's no check.
- A stamp with invisible marks in its date, such as U+200E, goes to the entry above, with no check.
- A wrapped part number that looks like a stamp, such as "3-14-22 - valve", can set the whole export's date order if no other date shows it. `--date-order` prevents that.
- A last note with the oldest date, because it was logged late or has last year's date, makes the cell read backwards. Untimed notes of one day swap places, and new words beneath a paste get the old date.

### Limits on stamps, without `--stamp`
- A time after a dash, or with a zone or a fraction of a second, isn't read properly. "09:30 PM:" is 21:30, even if PM are someone's initials.
- A note goes to the entry above, with a check, if it's signed "Al Brown (Acme):", or "jsmith:" with no time. So does an unsigned one whose words begin with a time or a later date, as in "09/03/2026 14:30 - 2pm visit".
- A first line with no stamp and no full stop can hide every note whose stamp has no punctuation, such as "02/03/2026 JS Awaiting parts". It has a check.
- There's no list of staff. "AM" and "PM" aren't taken for initials, and "No Access -" or "Reported:" is taken for an author. So is all of a short unsigned note after a time, as in "02/03/2026 09:00 - Booked Acme". Any of these can put real notes inside the entry above.
- Where the stamps above all have authors, the full stop of "Tues.", "a.m." or "p.m." doesn't end a sentence. So a real note such as "09/03/2026 Al Bell - ..." beneath "booked for Tues." goes to the entry above, with a check. A time or a colon prevents that.
- Beneath a line that ends in a word such as "on", "to" or "see", only initials and a colon start an entry. So a booking such as "14/03/2026 BT: new line" becomes one, and a note with a name, no author, or AM, PM, ETA, TBC, TBD, NB or a weekday for initials goes to the entry above. Both have a check.
- Beneath one unsigned note, a wrapped date with a dash starts an entry even in a signed note, with no check.
- An author's initials can make a phrase or cancel one, as in "NO: Access arranged" and "BE Booked plumber", with no check.
- In "02/03/2026 - Jo - ...", Jo may be a name or a heading. Where most dated lines are unsigned, an unsigned date stays in that note's unfinished sentence if it's later and its words begin with a small letter, even if it was a new note. Otherwise it starts an entry, even if it wasn't. Both have a check, but later unsigned dates then start entries with none.

### Limits on stamps, with `--stamp`
- A wrapped date that fits a pattern starts an entry, with no check, unless the line above ends in a word such as "on" or "for". With `{date}`, that's "she can do" above "14/03/2026 Friday". With `{date} {author}:`, it's a booking such as "14/03/2026 Acme: new boiler". Almost any one word in small letters passes for a login, so "due 14/03/2026:" fits `{author} {date}:`. Put as much of the stamp in the pattern as you can.
- A real note goes to the entry above if its stamp matches no pattern, or is unsigned and beneath such a word that doesn't end a whole copy. So does one by "Per Olsen" or "AT", as those words aren't an `{author}`, though "AT" is `{initials}`. Most have a check, but not "Ann de Souza" with `{date} {author}:`, or a note that begins "2 visits" with `{date} {time}`.
- With `{shortdate}` alone, a wrapped "3/4 BSP valve" or "10.05 No access" starts an entry. With both `{date}` and `{date} {initials}`, "NO ACCESS" is a note by NO. Neither has a check.
- A line that starts with `>` is always a copy, so a pattern can't start with one. Nor can it hold a brace, or cover two lines.
- A short date matches nothing if its job has no readable opening date. One from more than 30 days before the opening lands in the next year. "14 Mar 20 tiles" is read as a date in 2020, and not as a short one.
- "2:30 PM:" is 02:30 by PM, if the pattern needs initials there. "09:00-12:00" is 09:00 with a zone.
- If one author's name is the end or the start of another's, as "Lee" is of "Ann Lee", a note that repeats the other's date, time and words can be read as a paste of it.
- A paste whose stamp was edited is new words, unless it still matches a pattern or has its date, time and author in that order. A paste that's wrapped again so that a line matches a pattern can add an entry, if the cell could have grown from that line.

### Limits on phrases
None of these has a check.
- A plan or a negation reaches only through "fully", "yet", "re-" and the like. So the phrases in "once the job is completed" and "Not 100% complete" count. So does the one in "Isn´t booked", with an accent.
- "Knocked once no access" is taken for a plan. Punctuation prevents that, as does "No access" on a new line, but not "NO ACCESS".
- Answers aren't interpreted. "Job complete: No" closes the job, and "Job complete? Yes" doesn't.
- "Key no: access by gate" counts as "no access", and so does "Pets? No" above "Access by side gate".
- Signs in a phrase are ignored, so "quote > £500" matches "Quote < £500".

### Limits on pastes
Any of these can change who a job waits on.
- A note that's pasted from another job is an entry. The same untimed note twice in a day is a copy, even if the first was a question or another note came between. Neither has a check.
- If a quotation's wrapped line has lost its `>`, that line is new words, and its phrase counts again. The quotation has the check "shorter than its original".
- A paste is missed, with no check, if it has no space before it, or has only a `>` and is on the stamp's line, as in "CD: > Awaiting parts". So is one in a sentence whose unsigned stamp has a line to itself, above words such as "£340", "will chase" or "Morning visit".
- A second note of one day can be taken for a paste if it has the first one's stamp and opening line. Its other lines then go to a newer note above it, with no check.
- An edited paste is another entry at its old date, unless it's in a sentence. The start of an untimed note, pasted just above that note's day with lines beneath it, is a second note of that day.
- If the first note is pasted at the bottom and a later one is added at the top, the paste can read as the original, and words beneath it get the older date. Beneath a word such as "on", a first note can likewise read as a paste of a shorter copy. So can the first note of a newest-first cell, if it ends a paste in a sentence that goes on in the same line.
- A paste's last line can lead into the next note, as any line can, unless that note has initials and a colon. With `--stamp`, only a paste that's shorter than its original can, and only into an unsigned note. Without `--stamp`, a paste of an unsigned note makes the rest of its cell read as unsigned.
- With `--stamp`, an unsigned note stays in the sentence of a paste that's shorter than its original and stops at a word such as "on". The cell can't show whether that date goes on with the paste. It has a check.
- With `--stamp`, a date that goes on with the sentence beneath a whole copy starts an entry, with a check. A real note there can still be missed if the copy isn't recognized, as when a whole cell of notes that end in "on" is pasted, or if it follows a note and its own copy and has an earlier date.

### Cells that have two readings
Nothing in these cells shows which reading is right, so the program chooses one, and may count the wrong days:
- a paste of the first note at the bottom, if the whole cell could have grown from it
- in a newest-first cell, a paste in a sentence that ends with the first note, with new words on that line
- an untimed paste that stops short, with lines beneath it, where a second note of its day could be
- an unsigned, untimed date in a sentence, with just one word of that day's note after it
- untimed notes of one day, if their places don't show their order
- two notes with one stamp and one first line
- a note or a paste that ends in a word such as "for", with a stamp on the next line that lacks initials and a colon
- beneath such a word, an untimed note that starts with the same phrase as another of its day, or one that could be the rest of a paste above it
- beneath such a word, a short paste that has only the words that all of the first day's untimed notes begin with
- with `--stamp`, a newest-first cell of unsigned notes that end in a word such as "on", where whole pastes could be the originals of shorter ones
