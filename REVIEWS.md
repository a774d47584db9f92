# Reviews

## 8 January 2027, at 84cd0ec

I tried about 130 cells by hand, and these:
- 63,000 generated cells in 21 kinds of stamp, each with and without its pastes.
- 180,000 cells of random text, with and without `--stamp`. None panicked, and `characters` always covered the cell. With `--line-break`, only one table differed, for a garbled cell with vertical tabs. I couldn't repeat that with ordinary notes.
- Cut, misquoted and oddly encoded files, links to the inputs as `-o`, and the program's own output as its input. No input was changed, and broken CSV was refused.
- Cells of up to 900 KB, and pastes nested 30 deep. All took under a second, except 3,000 untimed notes on one day, which took up to 12 s.

Below, each input is the notes cell of a job that opened on 01/03/2026 and has no closing date. It's run with examples/phrases.csv and `--as-of 2026-03-31 --date-order day-first`. Days are given as tenant/office/contractor, and ⏎ is a line break.

### Bugs, worst first
None of these gets a check or a warning.

**1. A note that holds a paste, and is itself pasted into a sentence, changes who the job waits on.**

    02/03/2026 JS: Boiler dead.
    04/03/2026 AB: Rang Acme.
    02/03/2026 JS: Boiler dead.
    Awaiting parts.
    09/03/2026 CD: No access.
    12/03/2026 JS: Chased. Please see 04/03/2026 AB: Rang Acme.
    02/03/2026 JS: Boiler dead.
    Awaiting parts.

All that follows "Please see" is an exact paste of AB's note. So by rule 4 the days are 22/3/5, as they are without it. The program gives 3/3/24, and shows the last note as "Chased. Please see Awaiting parts." It does the same with `--stamp "{date} {initials}:"`, with `>` before both inner pastes, and with full names and the paste on the line beneath "see".

**2. A paste is missed if its unsigned stamp has a line to itself, and its words begin in certain ways.**

    02/03/2026 09:00
    £340 quoted. Awaiting approval.
    05/03/2026 10:00
    No access.
    09/03/2026 11:00
    Chased. Old note: 02/03/2026 09:00
    £340 quoted. Awaiting approval.

By rule 4 that's a copy, and the days are 26/4/0, as they are for "Quoted £340". The program marks no copy, and gives 4/26/0. It also misses notes that begin "2 valves", "will chase" or "Morning visit".

**3. A paste with no space before it is missed.**

    02/03/2026 JS: Awaiting parts
    05/03/2026 AB: No access
    09/03/2026 CD: Chased02/03/2026 JS: Awaiting parts

Rule 4 holds "whatever word comes before it", so the days are 26/1/3, as they are with a space. The program marks no copy, and gives 4/1/25, with or without `--stamp`.

**4. "To be re-booked" counts as booked.**

    02/03/2026 JS: No access.
    09/03/2026 AB: Needs to be re-booked.

That's a plan (rule 7), so the days are 29/1/0, as they are for "rebooked". The program gives 7/1/22, and the same for "Not re-booked yet".

**5. A phrase is ignored across some punctuation, and on a new line in capitals.**

    02/03/2026 JS: Booked.
    09/03/2026 AB: Knocked once
    NO ACCESS

README.md says that punctuation, or a capital on a new line, keeps this from being a plan. So the days are 22/1/7, as they are for "No access". The program gives 0/1/29. It does the same for "Knocked once… no access", "Knocked once / no access" and "Asked for key, told no… awaiting tenant". Three full stops in place of "…" work.

**6. A note loses its leading minus sign.** `02/03/2026 JS: -5C in the flat.` should keep it, as it does with `--stamp`. The `note` column has "5C in the flat." Likewise "~£300 quoted." becomes "£300 quoted." The days aren't affected.

### For the owner to decide
These follow README.md or NOTES.md, but could hurt a user. I saw each one. You've accepted those marked † in earlier tickets.

With no check:
- **A job closes early.** `02/03/2026 JS: Booked. Invoice once they confirm job complete.` closes it that day. So do "Job complete? Asked Acme." and "Job complete: No".
- **With `--stamp`, a real note is lost in the one above.** With `{date} {author}:`, `02/03/2026 Jo Smith: Booked.⏎09/03/2026 Ann de Souza: No access.` gives 29/1/0, not 22/1/7. Without `--stamp` it at least has a check. With `{date} {time}`, the same happens to a note that begins "2 visits".
- **A wrapped date starts an entry,** against SPEC.md. `02/03/2026 - Awaiting parts. Tenant says she can do⏎14/03/2026 - so awaiting tenant.` gives 17/1/12, not 29/1/0. With `{date} {author}:`, a wrapped "14/03/2026 Acme: booked for then" starts one too.†
- **A second note of one day is taken for a paste,** if it has the first one's stamp and opening line. `12/03/2026 CD: Chased.⏎09/03/2026 JS: Rang tenant.⏎No access.⏎09/03/2026 JS: Rang tenant.⏎02/03/2026 AB: Booked.` moves "No access" to the 12th. Without the top line it doesn't count at all, though that has a check.
- An untimed "No access", "Rebooked" and "No access" in one day leave the job with the contractor, as the third is taken for a copy.†
- "Old note said:⏎Awaiting parts." counts as new words.†
- "Pets? No⏎Access by side gate." counts as "no access", as "Key no: access by gate"† does.
- With `--line-break "\n"`, "Rang\not booked" counts as booked.†

With a check or a warning, but the wrong days:
- **A part number can set the whole export's date order.** If the only job opened on 01/02/2026, `02/03/2026 JS: Awaiting parts.⏎3-14-22 - valve` is read month-first, with no request for `--date-order`. The only check is "dated before the job opened".
- A quotation whose wrapped line has lost its `>` counts that line's phrase again, as in `> 02/03/2026 JS: Boiler dead, so rang Acme and⏎now awaiting parts.`
- "Job complete" on the 5th, "Leaking again, reopened" on the 9th and "Job complete" on the 20th close the job on the 5th. A "Job complete" note that's pasted from another job closes it too.†
- New words on a paste's own line get the old date, so "Now rebooked" there can have no effect.† So do words beneath a paste of the first note at the bottom, once a later note is added at the top.
- In a newest-first cell, an untimed note may be pasted just above its own day, without the paste that ended its sentence. New lines beneath it then get the old date.
- Beneath "Message passed on", a note signed "Al Brown:" goes to the entry above, and a booking such as "14/03/2026 BT:" starts an entry.†
- Beneath a short paste that stops at "on", an unsigned note goes to the entry above. That's the open question in NOTES.md.
- "09:30 PM:", by someone whose initials are PM, is 21:30, and "2:30"† is before "11:00". Either can change which note is the day's last.
- One byte that isn't UTF-8 has the whole file read as Windows-1252, and then "hasn’t been" with a curly apostrophe no longer negates a phrase.
