# Reviews

## 2027-01-09, of 459e227
Tried on the built program, with real saves: about 50 spellings of WHEN and `then`, clock changes,
CRLF, a byte order mark, Latin-1, odd file names, owners and ACLs, links, a damaged `.lapse/state`,
drafts, old copies, and ordinary INI and TOML. In 3,600 saves that raced expiries, some with
`kill -9` or a second watcher on a subfolder, no save was lost and no `then` was logged twice.
Not tried: another user, a network disk, a real power cut.

In the cases below the watcher is running, and the times stand for ones that were seconds apart.

### Bugs, worst first
**1. A row of a TOML array is taken for a section, so one floor gets another's value.** In `z.toml`:

    [floor3]
    hours = [
      [6, 18],
    ]
    temp = 21
    [floor4]
    hours = [
      [7, 19],
    ]
    temp = 19

Save floor4's `temp = 24 # expires 22:00`. Then, in one save, move both floors' hours an hour
earlier, to `[5, 17],` and `[6, 18],`.
- Right: floor4 goes back to 19 (SPEC.md, rules 1 and 5). Its section and its line never changed.
- Seen: it goes back to **21**, and `status` exits with 0. The log calls it `[6, 18], temp`.
- If both floors just have the same row, an override on either `temp` is reported as "on more than
  one line", and is never unwound. A booking for `temp` straight under `[floor3]` is reported as not
  in its section, and doesn't start.

**2. Sections like `[AHU #1]` and `[AHU #2]` are taken for one.** So are `[zones."Room #1"]` and
`[zones."Room #2"]` in TOML. With `temp = 21` in the first and `temp = 19` in the second, save the
first as `temp = 24 # expires 22:00`.
- Right: it's 21 at 22:00 (SPEC.md). The name isn't repeated in its section.
- Seen: it **stays 24**, with `[AHU temp: is on more than one line`.
- With `boost = off` only in `[AHU #1]`, put `# book now to in 1h: boost = on` in `[AHU #2]`.
  README.md says that this is reported. It **turns on AHU #1's boost**, and `status` exits with 0.

**3. Adding `then` in an editor that was opened before START hides the booking.** The file has
`temp = 23 # expires 2027-01-08 23:00` over 21, and
`# book 2027-01-08 18:00 to 2027-01-08 22:00: temp = 24`. Open it at 17:59, add only `then 20`, and
save at 18:01.
- Right: 24 until 22:00, 23 until 23:00, and then 20. Bookings carry on under `then` (TICKET.md,
  rule 10), and NOTES.md doesn't take `then` alone for an edit to the override. The same save without
  `then 20` gives 24.
- Seen: the line is **23 from 18:01**, on top of the booking until after its END. The booking's line
  is removed as "already dealt with", and `status` exits with 0.

**4. A `then` that's deleted from a draft costs the file its overrides, and other settings their
values.** `hvac.conf` has `temp = 23 # expires 23:00` over 21, and `fan = 3 # expires 21:00` over 1.
Create `new.conf` with that `fan` line and `temp = 26 # expires 20:00 then 20`. Save it again without
`then 20`, and rename it over `hvac.conf`.
- Right: `temp` is 23 from 20:00 (rule 10), and `fan` is 1 at 21:00 (rule 11, since it never had a
  `then`). That's what happens if the draft never had one. NOTES.md's line on renaming allows what
  was seen, but those two rules are the ticket's "must hold".
- Seen: `temp` is **20 from 20:00**. `fan` **stays 3**, reported as "never seen".

**5. Adding `then` as a section is renamed ends the hidden override, and restarts `in 2h`.**
`[floor3]` has `temp = 21 # occupied`, then `23 # expires 23:00`, then `26 # expires in 2h`. An hour
later, in one save, rename it `[east]` and add `then 20`.
- Right: 26 ends when it did, and then it's 23 until 23:00 (rule 10), as with the rename alone.
  NOTES.md only follows an override whose text is unchanged, but rule 10 has no such exception.
- Seen: 26 runs for **two more hours**, and the line then goes **straight to `temp = 20`**, without
  its comment. The log says "line removed", and `status` exits with 0.

### For the owner to decide
Each was seen, and none gets an ATTENTION. README.md, NOTES.md or TICKET.md allows all but the last.
- **A value on several lines comes back as its first line, which breaks the file.** Replace
  `zones = [`, its items and `]` with `zones = ["east"] # expires 22:00`. At 22:00 it's `zones = [`,
  and the items are lost. In .properties, `zones = east, \` comes back and runs into the next setting.
- **An override that's moved to another file has its line deleted** when it ends. So does one that's
  pasted into a new file that was saved empty first. So does a new `# sessions expire in 1h` line.
- **A save that's cut short is a permanent edit.** `t = 24 # expires 22:00` over 21, closed as `t = 2`
  and saved whole under a second later, ends as 2.
- **A permanent edit can be undone:** one that's saved in downtime or as UTF-16 and then overridden,
  one that an editor's old copy with `then` overwrites, and a `then` that's saved while someone works
  on a copy with a watched name, which is then renamed over the file.
- **Sections that trade names, and files that do in downtime,** get each other's values.
- **A slip after `then` becomes the permanent value,** as in `then revert` or `then 20.`. A comma cuts
  it, so `then 20,5` gives `20` and `then [1,2]` gives `[1`.
- **A note can't change the day or the value.** `expires 06:00 (Monday)` ends at the next 06:00, and
  `expires 22:00; then 20` goes back to 21.
- **`expires 2027-01-09 18:00-22:00` is read as 18:00 at 22 hours behind UTC,** so it ends the next day.

Also seen: after 10,000 files with overrides were copied to a new subfolder and the old ones deleted,
`once` took 56 s, where it usually takes 0.3 s. With 4,000 it took 6 s.

### What's called proved
Two slips, made in a scratch copy, left all 114 claims proved. The committed program has neither,
and README.md now names both gaps.
- Writing the old permanent value at an expiry, in place of `then`'s VALUE. The tests catch it.
- Giving `26 # expires in 2h` the end of the `24 # expires in 2h` under it. `stet test` passes too.
  The scripts weren't run.
