# Notes

## Rules that must always hold
1. Revisions are ordered by the declared scheme, so ten follows nine.
2. A construction drawing is never replaced by a draft, whatever its holder is listed for.
3. Anyone holding a sheet that was split is sent all of its successors, once each, when they're
   ready. That includes whoever was sent its last revision meanwhile. Its notice never goes out
   ahead of one of them, even with `--only`.
4. After an `update`, nobody is left with an outdated or withdrawn drawing, unless it says that they
   have to wait or `--only` left it for later. After a plain one, everyone holds the latest revision
   of each sheet that's due by their list, unless it replaces something that's waiting. Even those
   who wait hold their sheet's last revision, unless that's a draft that would take the place of a
   construction drawing.
5. Nobody is sent a drawing that they already have, that's outdated, or that neither replaces
   something of theirs nor is due by their list. A split sheet is sent only at its last revision, to
   a holder who has to wait.
6. Each recipient gets at most one packet, with nothing in it that they don't need, and equal
   packets share one transmittal.
7. Once the new transmittals are logged, the same command has nothing more to send.
8. `--only` sends nothing that a plain `update` wouldn't. Once it's logged, a plain `update` sends
   the rest, and everyone ends up holding just what one plain `update` would have given them.
9. After `recall *`, its recipients have no rows and get no packets, until a later line sends or
   lists something for them.
10. Swapping one hyphen for another in a name or a pattern changes only how it's spelled.
11. `update` never silently sends a recalled revision in place of an earlier one of the same sheet.

## Other rules
**Names and patterns**
- Names and patterns ignore case and invisible characters, and a recipient's name ignores how wide
  its spaces are. Accents count, so `E*` doesn't match É1. Case is by Unicode's default rules, so
  the Turkish ı doesn't match I.
- Invisible characters don't hide a `#` at the start of a list's word, or a `for construction` at
  the end of a `distribute`.
- A revision has to be spelled just as in the scheme, also for a title to be refused as one.
- Each `--only` takes one pattern. Spaces around it are ignored, and one with a space inside it is
  refused. One that begins with a plain hyphen has to be joined to it, as in `--only=-1`.

**Refusals**
- A transmittal is refused if its number is repeated, its date isn't a real one, it has a sheet
  twice, or it has no recipients or no contents. A recall counts as contents, but not as a sheet.
- A recall that's refused for its new recipients is reported at the first one's `to`. Any earlier
  `distribute` or transmittal makes a recipient known, even if it left them nothing.
- A split, a withdrawal or a notice is refused if no earlier line names its sheet. A sheet is split
  or withdrawn only once, and never into itself or a sheet that already has been.
- A new revision of a split or withdrawn sheet is refused. An old one may be logged as sent, and its
  recipients then hold it and need a notice again.
- A file's dates are compared once it's been read, so a line that's refused in it, or in a file
  ahead of it, is reported instead. If it's dated before several files, the message names the one
  that starts latest.
- A `distribute` or a `recall` is a record, so a history that names no sheet yet needn't be empty.

**Revisions and splits**
- Dates don't affect the replay. Whoever is sent an earlier revision after a later one, such as
  draft C after construction 2, still holds the later one, and nothing is reported.
- If someone's draft and construction drawing lead to the same draft successor, they're sent it in
  place of the draft. They keep the construction drawing, and get no notice for it yet.
- Someone who holds a draft of a split sheet, and is sent its last revision for construction while
  they wait, then holds a construction drawing. From then on they wait for draft successors too.
- Someone who's owed a sheet that's then split or withdrawn gets a notice for it too. As a holder
  is, they're due all of its successors, even one that was recalled. Recalling the split sheet
  itself ends that.
- A notice is in favor of the sheets in use that replace its sheet when it's logged. If S1 went into
  S2, and S2 was split again before the notice for S1, it favors S2's successors and not S2.
- With `--only`, a chosen successor goes out even if the split sheet isn't chosen or its notice is
  kept back. Its holder keeps the split sheet until a later run sends the notice. A split that's
  waiting still waits, whole, and has no row if its sheet isn't chosen, even if it holds up a chosen
  one.

**Recalls**
- Recalling a split sheet doesn't recall its successors. They stay owed if its notice has gone out,
  and listed if the split listed them.
- A list may send a draft successor of a construction drawing that was recalled, since they no
  longer hold the drawing. To prevent that, recall the successor too, or list them
  `for construction`.
- A recall takes the revision that they held then, and counts for ever towards `update`'s warning. A
  split sheet's last revision can be in both that table and the table of what's waiting.

**Output**
- Recipients and sheets are printed in the order that they first appear in the history.
- A sheet that's due by a list has a status such as `listed, latest is 2`. A split sheet whose last
  revision is due meanwhile has one such as `outdated, latest is 2; waiting for S3 (still a draft)`.
- New transmittals follow the style of the last logged number that ends in a digit, from the highest
  with that prefix. If there's none, they start at T-1.
