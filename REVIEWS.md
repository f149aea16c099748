# Reviews
The owner has decided gaps 1 to 14. Gaps 2, 3, 4, 11 and 12 led to new rules, and the rest are
settled as the program answered then. README.md and NOTES.md say what holds today.

## 2027-01-09, at d2b7498
**No bug found.** The gaps below are for the owner to decide.

### What I tried
- About 38,000 random histories through the built program, against a separate model of the rules.
  They had splits, merges, notices, recalls, lists and `--only` runs logged along the way.
  `update`'s output, its exit code and the rows on standard error all agreed. A logged `--only` run
  left nothing to repeat, and a plain `update` then ended in the same holdings as one alone.
- Odd patterns, names, dates, time zones and transmittal numbers.
- Files with CR LF, a byte-order mark or UTF-16, and ones that were cut short, named twice, linked,
  replaced while being read or fed from the program's own output. Also a full disk.
- 500 recipients listed for 20,000 sheets, 100,000 different packets, 5,000 `recall *` lines over
  20,000 sheets, and long chains of splits and merges. Each took under two seconds.

### Gaps for the owner to decide
I saw each of these with example/scheme.txt. The likeliest to hurt come first. A `;` stands for a
line break.

1. **`--only` can exit with 0 while a chosen sheet hasn't gone out.**
   - Ann holds A1 at 1. After `split A1 into A2 S2; release A2 0; release S2 0`, `--only 'A*'` sends
     A2 and keeps A1's notice back, so she has both. Only standard error says so. This is the open
     question in NOTES.md. Should it exit with 1?
   - Ann holds S1 at 1. After `split S1 into A1 S2; release A1 0; distribute A* to Ann`,
     `--only 'A*'` prints nothing at all, though she's listed for A1 and lacks it. The row that
     explains it is S1's, which the ticket leaves out. Should a row show if it holds up a chosen
     sheet?
2. **A mistyped sheet hides an outdated drawing.** Ann holds A-101 at 9. After `release A‑101 10`,
   with a non-breaking hyphen as pasted from a document, `check` says "Everyone is up to date." So
   it does after `release A-* 2` or `release A-1,A-2 2`, when she holds those sheets at 1. Each
   makes a new sheet. Should a name with a `*` or a comma be refused, and a new one that's never
   sent be pointed out?
3. **A mistyped recipient is a new one, with no warning.** With Acme Ltd listed for `*`, a
   `recall *` to `Acme Ltd.` does nothing, and Acme Ltd is still sent drawings.
   `distribute A-* to Ann for construction` sends drafts to "Ann for construction", and Ann gets
   nothing. Should that name be refused, and a recall that takes nothing be pointed out?
4. **History files in the wrong order give a wrong answer, though their dates show it.** h2.txt
   sends Ann S1 at 1 in February. h10.txt recalls everything from her in September, and releases
   S1 2. In that order there's nothing to send. With h10.txt first, as a shell's `h*.txt` may give
   them, `update` sends her S1 2. Should a date that goes back get a warning?
5. **A logged file that's wiped or cut short isn't noticed.**
   `update scheme history new > new` empties `new` before it's read. The run then exits with 0, and
   uses the lost transmittals' numbers again. A last line `release A-101 10` that's cut to
   `release A-101 1` leaves the holders of 9 "up to date". Should an empty file, or a last line with
   no line break, get a warning?
6. **Drafts are handled silently once there's a construction revision or list.** If Ann holds A1 at
   1, `release A1 C` is ignored and `check` passes, so a revision typed as a letter by mistake is
   never sent. And someone who's listed `for construction`, but once got draft A, is still sent
   draft B.
7. **Numbers that don't end in the serial number go on wrongly.** After `001/2026` and `002/2026`
   come `002/2027` and `002/2028`. After `T-0043` and `T-0043R1` comes `T-0043R2`.
8. **Two `--only` runs use the same numbers unless the first is logged.** On the example,
   `--only A-101` and `--only A-105` both write T-0044. It's refused once both are logged, but by
   then they may have gone out.
9. **Case isn't ignored for the Turkish ı.** NOTES.md says that names ignore case, but `Işık İnşaat`
   and `IŞIK İNŞAAT` are two recipients, so one who got S1 at 1 under the first and 2 under the
   second is reported as outdated. `I*` also matches İ1. These are Unicode's rules for no particular
   language, so they may be what's wanted.

## 2027-01-09, a second look, at 05a6db5
**No bug found.** The code hasn't changed since the review above, so I looked where it didn't, and
numbered my gaps on from its nine.

### What I tried
- 3,000 random projects of eight rounds each, with new records between the rounds. In place of a
  model of the planner, I tracked the drawings in each person's hands. Nobody was sent a drawing
  twice, or lost one without its successors, or lost a construction drawing for a draft. A project
  that went out in `--only` stages had the same `check --all` after every round as one that didn't.
- 10,000 random schemes with padded, prefixed and overlapping ranges, against their lists written
  out. The order was right, and just those with a repeated revision were refused.
- 30,000 copies of a history with lines dropped or repeated, and odd words or characters put in.
  None panicked. Each was refused, or had nothing more to send once its output was added to it.
- Misused options, swapped files, pipes and folders as input, closed and non-blocking outputs, and
  two updates appending at once, which the next run refuses.
- 100,000 recipients on one transmittal, 500,000 transmittals, 3,000 lists over 100,000 sheets, a
  set renumbered 20 times and a scheme of 800 series. Each took under four seconds. The slowest was
  2,000 sheets merged into one and split into 2,000, with 20 holders: up to 13 seconds, and 3.5 GB
  for `check`, whose table names every successor in every row.

### Gaps for the owner to decide
As above, I saw each with example/scheme.txt, the likeliest to hurt come first, and a `;` stands for
a line break.

10. **A merge goes out before the sheet that takes it in has been revised.** Ann holds S1 at 1, and
    S2 has long been at 0. After `split S1 into S2`, `update` takes S1 away and sends S2 0, or just
    the notice if she has that already. S2 0 was drawn before the merge, so it may have none of S1's
    content. The run exits with 0. Should such a split wait for a new revision, or get a warning?
11. **A revision that was recalled as wrong is sent again.** Ann holds S1 at 3, and one transmittal
    then has `recall S1; sheet S1 2`. `update` sends her S1 3, with no warning, since the scheme
    decides. The way to go back is to release the old drawing as 4. Should it warn when it resends
    the very revision that was recalled?
12. **A space in a sheet's name can hide an outdated drawing.** `sheet A 11 2` is read as sheet A at
    revision 11, with the title "2". After `release A 11 3`, `check` says "Everyone is up to date."
    Should a title that's just a revision be refused?
13. **A listed sheet can vanish in a split, with no row.** After
    `distribute S1* to Ann; release S1 1; split S1 into A2 A3; release A2 0`, Ann is sent A2 alone,
    and `check` then passes though she has half of S1. Someone listed `for construction` gets
    nothing, and has no row, if S1 is split into drafts before it's sent. A holder would be shown as
    waiting in both cases. The ticket asked for no row until a sheet is due. Should this be an
    exception?
14. **`to Bo, Cy` is one recipient.** A later `recall *` to Bo does nothing, and "Bo, Cy" is still
    sent new revisions. Names may have commas, so this can't be refused. The warning that gap 3
    suggests, for a recall that takes nothing, would catch it.
