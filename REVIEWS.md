# Reviews

## 8 January 2027, at 84cd0ec

I tried about 130 cells by hand, and these:
- 63,000 generated cells in 21 kinds of stamp, each with and without its pastes.
- 180,000 cells of random text, with and without `--stamp`. None panicked, and `characters` always covered the cell. With `--line-break`, only one table differed, for a garbled cell with vertical tabs. I couldn't repeat that with ordinary notes.
- Cut, misquoted and oddly encoded files, links to the inputs as `-o`, and the program's own output as its input. No input was changed, and broken CSV was refused.
- Cells of up to 900 KB, and pastes nested 30 deep. All took under a second, except 3,000 untimed notes on one day, which took up to 12 s.

Below, each input is the notes cell of a job that opened on 01/03/2026 and has no closing date. It's run with examples/phrases.csv and `--as-of 2026-03-31 --date-order day-first`. Days are given as tenant/office/contractor, and ⏎ is a line break.

### Bugs, worst first
None of these gets a check or a warning.

**1. A note that holds a paste, and is itself pasted into a sentence, changes who the job waits on.**

    02/03/2026 JS: Boiler dead.
    04/03/2026 AB: Rang Acme.
    02/03/2026 JS: Boiler dead.
    Awaiting parts.
    09/03/2026 CD: No access.
    12/03/2026 JS: Chased. Please see 04/03/2026 AB: Rang Acme.
    02/03/2026 JS: Boiler dead.
    Awaiting parts.

All that follows "Please see" is an exact paste of AB's note. So by rule 4 the days are 22/3/5, as they are without it. The program gives 3/3/24, and shows the last note as "Chased. Please see Awaiting parts." It does the same with `--stamp "{date} {initials}:"`, with `>` before both inner pastes, and with full names and the paste on the line beneath "see".

**2. A paste is missed if its unsigned stamp has a line to itself, and its words begin in certain ways.**

    02/03/2026 09:00
    £340 quoted. Awaiting approval.
    05/03/2026 10:00
    No access.
    09/03/2026 11:00
    Chased. Old note: 02/03/2026 09:00
    £340 quoted. Awaiting approval.

By rule 4 that's a copy, and the days are 26/4/0, as they are for "Quoted £340". The program marks no copy, and gives 4/26/0. It also misses notes that begin "2 valves", "will chase" or "Morning visit".

**3. A paste with no space before it is missed.**

    02/03/2026 JS: Awaiting parts
    05/03/2026 AB: No access
    09/03/2026 CD: Chased02/03/2026 JS: Awaiting parts

Rule 4 holds "whatever word comes before it", so the days are 26/1/3, as they are with a space. The program marks no copy, and gives 4/1/25, with or without `--stamp`.

**4. "To be re-booked" counts as booked.**

    02/03/2026 JS: No access.
    09/03/2026 AB: Needs to be re-booked.

That's a plan (rule 7), so the days are 29/1/0, as they are for "rebooked". The program gives 7/1/22, and the same for "Not re-booked yet".

**5. A phrase is ignored across some punctuation, and on a new line in capitals.**

    02/03/2026 JS: Booked.
    09/03/2026 AB: Knocked once
    NO ACCESS

README.md says that punctuation, or a capital on a new line, keeps this from being a plan. So the days are 22/1/7, as they are for "No access". The program gives 0/1/29. It does the same for "Knocked once… no access", "Knocked once / no access" and "Asked for key, told no… awaiting tenant". Three full stops in place of "…" work.

**6. A note loses its leading minus sign.** `02/03/2026 JS: -5C in the flat.` should keep it, as it does with `--stamp`. The `note` column has "5C in the flat." Likewise "~£300 quoted." becomes "£300 quoted." The days aren't affected.

### For the owner to decide
These follow README.md or NOTES.md, but could hurt a user. I saw each one. You've accepted those marked † in earlier tickets.

With no check:
- **A job closes early.** `02/03/2026 JS: Booked. Invoice once they confirm job complete.` closes it that day. So do "Job complete? Asked Acme." and "Job complete: No".
- **With `--stamp`, a real note is lost in the one above.** With `{date} {author}:`, `02/03/2026 Jo Smith: Booked.⏎09/03/2026 Ann de Souza: No access.` gives 29/1/0, not 22/1/7. Without `--stamp` it at least has a check. With `{date} {time}`, the same happens to a note that begins "2 visits".
- **A wrapped date starts an entry,** against SPEC.md. `02/03/2026 - Awaiting parts. Tenant says she can do⏎14/03/2026 - so awaiting tenant.` gives 17/1/12, not 29/1/0. With `{date} {author}:`, a wrapped "14/03/2026 Acme: booked for then" starts one too.†
- **A second note of one day is taken for a paste,** if it has the first one's stamp and opening line. `12/03/2026 CD: Chased.⏎09/03/2026 JS: Rang tenant.⏎No access.⏎09/03/2026 JS: Rang tenant.⏎02/03/2026 AB: Booked.` moves "No access" to the 12th. Without the top line it doesn't count at all, though that has a check.
- An untimed "No access", "Rebooked" and "No access" in one day leave the job with the contractor, as the third is taken for a copy.†
- "Old note said:⏎Awaiting parts." counts as new words.†
- "Pets? No⏎Access by side gate." counts as "no access", as "Key no: access by gate"† does.
- With `--line-break "\n"`, "Rang\not booked" counts as booked.†

With a check or a warning, but the wrong days:
- **A part number can set the whole export's date order.** If the only job opened on 01/02/2026, `02/03/2026 JS: Awaiting parts.⏎3-14-22 - valve` is read month-first, with no request for `--date-order`. The only check is "dated before the job opened".
- A quotation whose wrapped line has lost its `>` counts that line's phrase again, as in `> 02/03/2026 JS: Boiler dead, so rang Acme and⏎now awaiting parts.`
- "Job complete" on the 5th, "Leaking again, reopened" on the 9th and "Job complete" on the 20th close the job on the 5th. A "Job complete" note that's pasted from another job closes it too.†
- New words on a paste's own line get the old date, so "Now rebooked" there can have no effect.† So do words beneath a paste of the first note at the bottom, once a later note is added at the top.
- In a newest-first cell, an untimed note may be pasted just above its own day, without the paste that ended its sentence. New lines beneath it then get the old date.
- Beneath "Message passed on", a note signed "Al Brown:" goes to the entry above, and a booking such as "14/03/2026 BT:" starts an entry.†
- Beneath a short paste that stops at "on", an unsigned note goes to the entry above. That's the open question in NOTES.md.
- "09:30 PM:", by someone whose initials are PM, is 21:30, and "2:30"† is before "11:00". Either can change which note is the day's last.
- One byte that isn't UTF-8 has the whole file read as Windows-1252, and then "hasn’t been" with a curly apostrophe no longer negates a phrase.

## 8 January 2027, a second review, at 1625ac5

The code is the same as above, so I looked elsewhere. I tried about 150 cells and 20 files by hand: short unsigned notes, pastes straight after a stamp, initials that are words, notes that were logged late, other phrase tables, odd date columns, headers and separators, pipes, and time zones. I also tried these:
- 60,000 cells of random non-ASCII text, in jobs that opened in the years 0, 2026 and 9999, or had no opening date. None panicked.
- Whole cells pasted into themselves 12 times over, threads 60 deep, and 32 KB runs of base64, spaces or dashes. All took under a second.

Inputs and days are given as in the review above.

### Bugs, worst first

**1. "Not yet" and "hasn't been" cancel a phrase across punctuation, or on the next line.**

    02/03/2026 JS: No access.
    09/03/2026 AB: Fixed? Not yet – awaiting parts.

NOTES.md says that a "no" or the like doesn't reach a phrase across punctuation. So the days are 7/1/22, as they are with "-" for "–". The program gives 29/1/0, with no check. It does the same for "Not yet (awaiting parts)", "Not yet: awaiting parts", "Plumber hasn't been – rebooked" and "Plumber hasn't been⏎Rebooked for Friday".

**2. A note that begins with a paste is lost, if its stamp is only a date, or a date and a time.**

    02/03/2026 09:00 Awaiting parts.
    05/03/2026 10:00 No access.
    20/03/2026 11:00 02/03/2026 09:00 Awaiting parts. Now rebooked.

By rule 4 the days are 15/1/14, as they are without the paste. The program has no entry on the 20th, dates "Now rebooked" to the 5th, and gives 0/1/29, with the check "a date in this text may be a stamp". With `--stamp "{date} {time}"` it gives the same days and no check. README.md says that such a pattern needs a capital next, but rule 4 holds "whatever its pattern".

With dotted dates, the paste is missed instead. `02.03.26 Awaiting parts.⏎05.03.26 No access.⏎09.03.26 02.03.26 Awaiting parts. Chased.` should give 26/1/3. The program times the last note at 02:03:26, marks no copy, and gives 4/1/25, with no check.

**3. A paste that keeps its `>` counts as new words, if it's on the stamp's line.**

    02/03/2026 JS: Awaiting parts.
    05/03/2026 AB: No access.
    09/03/2026 CD: > Awaiting parts.
    Chased.

By rule 4, a paste that keeps a `>` never changes who the job waits on. So the days are 26/1/3, as they are with a line break after "CD:". The program marks no copy, and gives 4/1/25 with no check, with or without `--stamp`.

**4. An author's initials make a phrase, or cancel one.**

    02/03/2026 JS: Booked.
    09/03/2026 NO: Access arranged with neighbour.

That note has no phrase, so the days are 0/1/29, as they are for "AB:" or with `--stamp "{date} {initials}:"`. The program shows NO as the author, yet finds "no access", and gives 22/1/7, with no check. Likewise `02/03/2026 JS No access.⏎09/03/2026 BE Booked plumber.` gives 29/1/0, and not 7/1/22 as it does for AB.

**5. A short unsigned note is taken for its own author, and the notes beneath it are lost.**

    02/03/2026 09:00 - Booked Acme
    09/03/2026 14:30 - No access
    20/03/2026 10:00 - Job complete

Those are three notes with one kind of stamp, so the job closes on the 20th with 11/1/7, as it does for "Booked plumber". The program finds one entry, by "Booked Acme", and closes the job on the 2nd with 0/1/0. It has the check "a date in this text may be a stamp". README.md warns of this only for words with a dash or a colon after them. A full stop after "Acme" keeps the next note, but "Booked Acme." is still the `author`, with an empty `note` and no check.

### For the owner to decide
These follow README.md or NOTES.md, or could fairly be meant, but could hurt a user. I saw each one.

With no check:
- **One unsigned note lets wrapped dates start entries in the signed notes beneath it,** against SPEC.md. `02/03/2026 - Reported by phone.⏎03/03/2026 JS: Offered her a visit as late as⏎14/03/2026 - awaiting tenant.` gives 17/13/0. With the first note signed, it gives 28/2/0.
- **So does the full stop of "Tues." or "a.m.",** even where every note is signed. `02/03/2026 JS: Offered a visit on Tues.⏎17/03/2026 - awaiting tenant.` gives 14/16/0. With "Tues", it gives 29/1/0.
- "Not currently booked" and "Isn´t booked", with an accent for the apostrophe, count as booked. If "complete" is a `closed` phrase, "Not 100% complete" closes the job.
- Signs in a phrase are ignored, so the phrase "quote > £500" matches "Quote < £500".
- With `--stamp "{shortdate}"`, a wrapped "3/4 BSP valve" starts an entry on 3 April, and "10.05 No access" starts one on 10 May.
- With both `{date} {initials}` and `{date}`, "09/03/2026 NO ACCESS" is a note by NO, and has no phrase.
- A stamp whose date has invisible left-to-right marks (U+200E) in it goes to the entry above.
- A job with dates such as "26-03-01", year first, is read as open from 2001 to 2020.

With a check, but the wrong days:
- **An unsigned note is lost beneath one that ends in "booked" or a weekday.** `02/03/2026 - Plumber booked⏎20/03/2026 - Job complete` closes the job on the 2nd, with 0/1/0 and not 0/1/18. "Booked for Friday" hides the next note too.
- **So is one that begins with a time or a later date.** `02/03/2026 09:00 - Booked plumber.⏎09/03/2026 14:30 - 2pm visit, no access.` gives 29/1/0, not 22/1/7. Likewise "09/03/2026 - 16/03/2026 booked with Acme."
- A first line with no stamp and no full stop can hide every note. `Boiler not working⏎02/03/2026 JS Awaiting parts⏎09/03/2026 AB No access` gives 0/30/0, not 22/1/7.
- Notes signed "JS/AB:" or "Al Brown (Acme):", or "jsmith:" with no time, go to the entry above.
- One last note with the oldest date, because it was logged late or has last year's date, makes the cell read backwards. Untimed notes of one day swap places, and new words beneath a paste get the old date.
- A closing date of 31/12/9999, which some systems use for "still open", charges 2,912,383 days.

Refused, with exit code 2:
- An export with the columns "Job" and "Job #", even with `--job-column "Job #"`. The message is that more than one column is called "Job #".
- A UTF-8 export with a byte-order mark and one stray byte, as its first column becomes "ï»¿job". Without the mark, it's read with a warning.
- A tab-separated export with an unquoted `3" pipe`, a file whose rows end in CR alone, and one that ends in Ctrl-Z.
