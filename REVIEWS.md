# Reviews
Bugs 1, 2 and 8 have since been fixed. So have the gaps about a value on several lines, a line in a
`"""` string, an expiry on the line above and a booking with a past date. The rest still stand.

## 2027-01-09, of 459e227
Tried on the built program, with real saves: about 50 spellings of WHEN and `then`, clock changes,
CRLF, a byte order mark, Latin-1, odd file names, owners and ACLs, links, a damaged `.lapse/state`,
drafts, old copies, and ordinary INI and TOML. In 3,600 saves that raced expiries, some with
`kill -9` or a second watcher on a subfolder, no save was lost and no `then` was logged twice.
Not tried: another user, a network disk, a real power cut.

In the cases below the watcher is running, and the times stand for ones that were seconds apart.

### Bugs, worst first
**1. A row of a TOML array is taken for a section, so one floor gets another's value.** In `z.toml`:

    [floor3]
    hours = [
      [6, 18],
    ]
    temp = 21
    [floor4]
    hours = [
      [7, 19],
    ]
    temp = 19

Save floor4's `temp = 24 # expires 22:00`. Then, in one save, move both floors' hours an hour
earlier, to `[5, 17],` and `[6, 18],`.
- Right: floor4 goes back to 19 (SPEC.md, rules 1 and 5). Its section and its line never changed.
- Seen: it goes back to **21**, and `status` exits with 0. The log calls it `[6, 18], temp`.
- If both floors just have the same row, an override on either `temp` is reported as "on more than
  one line", and is never unwound. A booking for `temp` straight under `[floor3]` is reported as not
  in its section, and doesn't start.

**2. Sections like `[AHU #1]` and `[AHU #2]` are taken for one.** So are `[zones."Room #1"]` and
`[zones."Room #2"]` in TOML. With `temp = 21` in the first and `temp = 19` in the second, save the
first as `temp = 24 # expires 22:00`.
- Right: it's 21 at 22:00 (SPEC.md). The name isn't repeated in its section.
- Seen: it **stays 24**, with `[AHU temp: is on more than one line`.
- With `boost = off` only in `[AHU #1]`, put `# book now to in 1h: boost = on` in `[AHU #2]`.
  README.md says that this is reported. It **turns on AHU #1's boost**, and `status` exits with 0.

**3. Adding `then` in an editor that was opened before START hides the booking.** The file has
`temp = 23 # expires 2027-01-08 23:00` over 21, and
`# book 2027-01-08 18:00 to 2027-01-08 22:00: temp = 24`. Open it at 17:59, add only `then 20`, and
save at 18:01.
- Right: 24 until 22:00, 23 until 23:00, and then 20. Bookings carry on under `then` (TICKET.md,
  rule 10), and NOTES.md doesn't take `then` alone for an edit to the override. The same save without
  `then 20` gives 24.
- Seen: the line is **23 from 18:01**, on top of the booking until after its END. The booking's line
  is removed as "already dealt with", and `status` exits with 0.

**4. A `then` that's deleted from a draft costs the file its overrides, and other settings their
values.** `hvac.conf` has `temp = 23 # expires 23:00` over 21, and `fan = 3 # expires 21:00` over 1.
Create `new.conf` with that `fan` line and `temp = 26 # expires 20:00 then 20`. Save it again without
`then 20`, and rename it over `hvac.conf`.
- Right: `temp` is 23 from 20:00 (rule 10), and `fan` is 1 at 21:00 (rule 11, since it never had a
  `then`). That's what happens if the draft never had one. NOTES.md's line on renaming allows what
  was seen, but those two rules are the ticket's "must hold".
- Seen: `temp` is **20 from 20:00**. `fan` **stays 3**, reported as "never seen".

**5. Adding `then` as a section is renamed ends the hidden override, and restarts `in 2h`.**
`[floor3]` has `temp = 21 # occupied`, then `23 # expires 23:00`, then `26 # expires in 2h`. An hour
later, in one save, rename it `[east]` and add `then 20`.
- Right: 26 ends when it did, and then it's 23 until 23:00 (rule 10), as with the rename alone.
  NOTES.md only follows an override whose text is unchanged, but rule 10 has no such exception.
- Seen: 26 runs for **two more hours**, and the line then goes **straight to `temp = 20`**, without
  its comment. The log says "line removed", and `status` exits with 0.

### For the owner to decide
Each was seen, and none gets an ATTENTION. README.md, NOTES.md or TICKET.md allows all but the last.
- **A value on several lines comes back as its first line, which breaks the file.** Replace
  `zones = [`, its items and `]` with `zones = ["east"] # expires 22:00`. At 22:00 it's `zones = [`,
  and the items are lost. In .properties, `zones = east, \` comes back and runs into the next setting.
- **An override that's moved to another file has its line deleted** when it ends. So does one that's
  pasted into a new file that was saved empty first. So does a new `# sessions expire in 1h` line.
- **A save that's cut short is a permanent edit.** `t = 24 # expires 22:00` over 21, closed as `t = 2`
  and saved whole under a second later, ends as 2.
- **A permanent edit can be undone:** one that's saved in downtime or as UTF-16 and then overridden,
  one that an editor's old copy with `then` overwrites, and a `then` that's saved while someone works
  on a copy with a watched name, which is then renamed over the file.
- **Sections that trade names, and files that do in downtime,** get each other's values.
- **A slip after `then` becomes the permanent value,** as in `then revert` or `then 20.`. A comma cuts
  it, so `then 20,5` gives `20` and `then [1,2]` gives `[1`.
- **A note can't change the day or the value.** `expires 06:00 (Monday)` ends at the next 06:00, and
  `expires 22:00; then 20` goes back to 21.
- **`expires 2027-01-09 18:00-22:00` is read as 18:00 at 22 hours behind UTC,** so it ends the next day.

Also seen: after 10,000 files with overrides were copied to a new subfolder and the old ones deleted,
`once` took 56 s, where it usually takes 0.3 s. With 4,000 it took 6 s.

### What's called proved
Two slips, made in a scratch copy, left all 114 claims proved. The committed program has neither,
and README.md now names both gaps.
- Writing the old permanent value at an expiry, in place of `then`'s VALUE. The tests catch it.
- Giving `26 # expires in 2h` the end of the `24 # expires in 2h` under it. `stet test` passes too.
  The scripts weren't run.

## 2027-01-09, second review, of ceea275
The code is as it was, so the bugs above still stand. This review looked elsewhere, on the built
program: files that are renamed over others, folders that are renamed or killed mid-round, old copies
that are saved after END, and the gaps in NOTES.md that weren't tried above.

These held up: vim's three ways to save, `git checkout`, `git clean`, `nohup`, a full standard error,
log rotation, folders that are moved in or reached by `.` or a link, and dates in 9999. So did 5,000
files that start at once (6 s), 10,000 renames and a 200 MB `.cfg`. Random saves, bookings, copies and
renames gave no panic in 340,000 runs of `once`, though the values there weren't checked.
Not tried: another user, a network disk, a real power cut, a clock that's set back.

As above, the watcher is running, and the times stand for ones that were seconds apart.

### Bugs, worst first
**6. A file with an added line takes another file's value when it's renamed, and keeps it for good.**
`hvac.conf` has `temp = 21` and `boost = max`. `summer.conf` has only `temp = 19`, and has been seen
like that. Add `boost = low # expires 23:00` to it, and then save that as
`boost = high # expires 20:00`. Run `mv summer.conf hvac.conf`.
- Right: `low` at 20:00, and the line goes at 23:00 (rules 1 and 5). NOTES.md says that a file that's
  renamed over another keeps its own values. This one came with no override, and its lines were seen.
- Seen: it's **`boost = max` from 20:00**, permanently. The log never ends `low`, and `status` exits
  with 0. One override is enough to get `max`.
- It also happens if the file with that name had been deleted over a minute before the rename.
- It also spoils a trade of names by way of a spare one. `a.conf` has `temp = 24` over 21 and
  `boost = off`, and `b.conf` has an added `boost = on`. After the trade, the added line ends as
  `boost = off`, and **24 is never unwound**, reported as "never seen". It works if `a.conf` has no
  `boost`.

**7. Renumbering sections gives one floor another's value.** `[floor3]` has `temp = 21`, and
`[floor4]` has `temp = 24 # expires in 2h` over 19. In one save, change only the headings, to
`[floor2]` and `[floor3]`.
- Right: 19 at the time that it had, or else a report. NOTES.md says that an override whose text is
  unchanged follows its line to a new section. README.md advises one rename at a time, but its limit
  is for sections that trade names, and these don't.
- Seen: `in 2h` **restarts**, the line then goes to **21**, and `status` exits with 0.
- If both floors have `temp = 24 # expires 22:00`, they **swap values**: the first gets 19 and the
  second 21. NOTES.md says that the value is unknown if another line takes the old name.

**8. An old copy that's saved after END runs the booking again for a day, over a permanent edit.**
The file has `temp = 21` and `# book 2027-01-08 18:00 to 22:00: temp = 24`. Open it at 17:59. The
booking runs and ends. At 22:05, change 21 to 20 in that editor, and save.
- Right: `temp = 20`, and the booking's line goes. NOTES.md says so for an old copy with a dated START
  that edits the setting, and rules 7 and 8 rule out a second start after END. That's what happens if
  it's saved at 21:55.
- Seen: **`temp = 24 # expires 2027-01-09 22:00`**, and `status` exits with 0.

**9. Renaming a folder while its files are being changed loses their permanent values.** There are
300 files like `east/f7/hvac.conf`, each with its own `temp` and the same booking of `temp = 24`. Run
`mv east west` a quarter of a second after START. Nobody saves anything.
- Right: each goes back to its own value at END (rule 5). That's what happens if the files are named
  like `east/f7.conf`. NOTES.md lets a tie between files lose the values, but rule 5 covers renames.
- Seen: **147 of them stay 24** after END, reported as "never seen".
- The rename needn't be quick after a crash. With `kill -9` at that moment, then the rename and a
  restart, 145 stayed 24. With an expiry of stacked overrides in place of the start, 175 were stuck.

**10. A draft's hidden override is lost when it's renamed into place.** `hvac.conf` has `temp = 21`.
Create `new.conf` with `temp = 23 # expires 23:00`, and save it again as `temp = 26 # expires 20:00`.
`status` shows 26 over 23. Rename it over `hvac.conf`.
- Right: 23 from 20:00 until 23:00 (rules 1 and 4). NOTES.md only takes a draft for a save of the
  other file if it "knows nothing that the other doesn't", and this one knows of 23.
- Seen: **21 from 20:00**. The log never ends 23.

### For the owner to decide
Each was seen, and README.md or NOTES.md allows it. Only the first gets an ATTENTION.
- **Mending an expiry that was put on the line above makes the override permanent.** Save
  `# expires 22:00` above `temp = 24`. It's reported, but 21 is already forgotten. Move the comment onto
  the line, and the report goes, and at 22:00 it's "back to 24".
- **A booking with a past date and an END like `22:00` starts at once.** With the wrong year,
  `# book 2026-01-15 18:00 to 22:00: temp = 24` runs from the save until the next 22:00. An unedited old
  copy that's saved just after END runs for a day.
- **A booking's note after a comma goes into the value.** `…: temp = 24, board meeting` writes
  `temp = 24, board meeting # expires …`, though a comma is how an expiry's note starts.
- **A stand-in file's value outlasts it.** With 24 over 21, rename `hvac.conf` to `hvac.conf.off`, put
  a test file with `temp = 10` in its place, and rename the original back. It ends as 10.
- **A prepared file that's copied in with `cp -p` counts from its old date,** so yesterday's file with
  `# expires in 2h` is unwound at once.
- **An override that's commented out for over a minute, and put back with another time, has its line
  deleted** when it ends.
- **A permanent edit is undone if it's made while the name is repeated.** Add `allow = B # expires 22:00`
  under `allow = A`, change A to C, and then delete that line. At 22:00 it's `allow = A`.
- **A booking is ended by an edit from before START,** if that was in downtime and another line was
  saved after START. The log calls it a later edit.
- **Values that differ only after ` #` don't stack.** `#ff0000, #0000ff` on top of `#ff0000, #00ff00`
  is taken for a new end, so the first override never comes back.
- **A line in a TOML `"""` string is deleted** if it's new and reads like `fan = 3 # expires in 1h`.
- **Near misses do nothing, in silence:** `# until 22:00`, `# expries 22:00` and `# expiration 22:00`
  are permanent edits. `# booked …`, a file named `HVAC.INI` and a linked subfolder are ignored.
- **If `shift.log` is a link, nothing is ever added to it.** `status` lists the waiting entries, but
  exits with 0.
