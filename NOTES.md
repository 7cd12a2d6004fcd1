# Notes

## Rules that must always hold
The limits in [README.md](README.md#limits) have the known cases in which the program falls short.

1. When an override expires, the line gets the newest override still in force, or else the
   permanent value. It goes straight there even after downtime, so an expired value is never
   written.
2. An expiry never undoes a later permanent edit, and a booking's start never undoes any later edit.
   That includes an edit that's saved at that very moment.
3. An override isn't ended early, and nothing else in the file changes.
4. The permanent value and the overrides underneath aren't forgotten in a save, a rename, a
   booking's start, a crash or a power cut.
5. Each expiry is in the shift log, once.
6. A booked value is never written before its START, once its END has come, or after it's cancelled.
   With a dated START, an END like `22:00` is the first such time that follows it.
7. A booking starts once at most, and is never lost in silence, even in a crash.
8. `then` never ends an override or a booking, or moves its times.
9. A value comes back whole or not at all, and the watcher never changes just part of one.
10. Editing one setting's value never changes what another goes back to.

## Other rules
These are the ones that neither SPEC.md nor README.md gives.

Lines
- A `#` or `;` inside a heading's brackets is part of its name. Any after them starts a comment.
- The expiry words are `expires`, `expire` and `expiry`. One that's denied and has no time, as in
  `no expiry`, `never expires` or `expires never`, leaves its line permanent. An edit with
  `# cache expiry` is reported, and a later override goes back to the value before it.
- A `#` or `;` is part of the value if it's in a quoted value or a list's string, or if it touches
  the value, as in `mon;tue`, and the line's expiry doesn't follow it.
- A line whose expiry can't be read, or whose name is repeated in its section or in TOML's repeated
  `[[tables]]`, is left alone and reported. Its permanent value and overrides are kept until it's
  mended. A date with no time can't be read.
- A line counts as being like `t = 24 // expires 22:00` if its comment, if any, has no expiry word,
  and its value has one outside quotes, after a blank, `//` or `(`, and before blanks, a colon or
  both and then a digit, `in` or `now`. Any of `at`, `on`, `tomorrow` and a weekday may stand before
  the digit. The blank after `=` doesn't count, `-expires` is permanent, and a quote mark that
  follows a letter, a digit or a backslash opens no quotes.
- An expiry counts as being on the line above if that's a comment line that starts with an expiry
  word, even if the setting's value is unchanged or an expiry has just put that back. Adding
  `# no expiry` to the setting makes it permanent, though the comment is then still reported.
- If an older lapse took either kind of line for permanent, it's reported too, but the value under
  it is unknown.
- An expiry comment that isn't on a `name = value` line does nothing, and is reported.
- A file may be in any encoding that extends ASCII.
- A value comes back with the comment that it had. An override comes back with its expiry as a date.
- Removing a line is a permanent edit, unless it's back within a minute, or comes back with the same
  override while that's in force.
- An override whose text is unchanged follows its line to a new section, or within a minute to a new
  name. If another line takes its old name in that save, the value underneath is unknown.
- It's unknown too if a save adds an override and refills an emptied file, or drops a line that
  wasn't due to go, even a mistyped one.
- A line that's removed during its override, and added to another section with the same text, is
  taken to have moved.

Values on several lines
- The list or the string has to start the value, or be inside `{ }` that do. Brackets in quotes and
  comments don't count. One that's never closed is a value on one line, and a row like `[6, 18],`
  is no heading even then. Three quote marks that start a setting's value open its own string, and
  close no other, unless the next three start a value too or there are no more.
- A setting that ends up among another value's lines counts as removed. An override that comes out
  again unchanged carries on, however late, and no line that comes out counts as added.
- A backslash counts if it ends the value, even before a comment, and not if it ends a comment. A
  tab indents as far as a space does, and a blank line continues nothing.
- An expiry comment is reported even inside a string with three quote marks, and so is one like
  `// expires 22:00` outside quotes. Adding `# no expiry` after the value makes both permanent.
- A booking among a value's lines can't be read. Inside a string, it's only text.
- `then` keeps the comment after the value's last line. The others go with the old value.
- An older lapse only remembered a value's first line. So what it has under an override is unknown
  if it leaves a list or a string open, or ends in a backslash and isn't a folder like `C:\logs\`.
- The log and `status` show the value's lines joined by blanks.

`then VALUE`
- It takes effect in the first save in which its line can be read, even if WHEN is past. So it does
  nothing while the name is repeated, or the expiry can't be read or isn't in a comment.
- Only a comma or the end of the line may follow VALUE, so `then 20 # Ann` and `then 20 (Ann)` are
  reported as expiries that can't be read.
- A word can't have `'` in it, and `\"` doesn't end a string. VALUE may have an expiry word, unless
  its own line would then be reported.
- In `# (expires 22:00 then 20)`, the bracket could be the value's, so the expiry can't be read.
- An override comes back with its `then`, unless a later one has changed the permanent value. In
  that case it comes back without it.
- `then` alone is no edit to the override. If it's saved after a START that's still waiting, the
  booking starts on top.
- An editor's old copy that has a `then` makes that edit again.

Times
- `22:00` and `in 2h` count from the file's modification time when the override is first seen.
  Saving the same expiry again doesn't restart it.
- `tomorrow 06:00` is on the calendar day after that save, even one just after midnight. `fri 22:00`
  is the next one, which may be that same day. `at` may stand before the time of day.
- An override whose expiry has a date, and that's saved again after it was unwound, is unwound again
  at once.
- In a file with no bookings, an edit that comes after an expiry, but before the watcher has seen
  its own write, is read as if it came before. That takes a few milliseconds, or lasts as long as a
  crash does. So shortening an override that has just been restored stacks a new one on it.
- When the clocks change, a time that comes twice is the first one after the save, and one that's
  skipped moves forward with the clocks. The time zone is read at startup.

Bookings
- A booking's times count from the save in which it's first seen, and a START that's past counts as
  that save's time.
- A booking is already over if its END has come when it's first seen, even if it was saved in good
  time during downtime. It isn't logged as booked, missed or cancelled. It's reported until its line
  is deleted or its times are changed.
- It's the same booking while its name and the words of its times stay the same, even in another
  section. Otherwise the log has one cancelled and another made. Deleting it, commenting it out or
  making it unreadable cancels it at once, and if it's put back, its times count afresh.
- `book` has to come straight after the line's one comment mark. A comment after a setting books
  nothing, and nor does a word like `book_id` or `book.title`.
- A booking can't be read if its value or note would spoil the expiry, as another expiry word does.
- A booking waits, and is reported, if its name is on several lines, even permanent ones, or is only
  in another of TOML's repeated `[[tables]]`.
- Bookings stack in order of START, and then of their lines. One that has the same value as the
  override in force just under it joins that one, and the later end stands, with its comment.
- Any new text after the `=`, even in the comment, is an edit to the setting. If it's in a save
  dated at or after START, it's later than the booking, unless that's the save that makes the
  booking. An override then stays on top, even with the same value, unless only its `then` changed.
  Removing the line makes the booking wait.
- Adding a booking's missing setting after START is a permanent edit, so it ends the booking. It
  does start if the mend leaves the setting alone, as when the booking is moved to its section.
  Deleting an expiry comment above the setting only ends it if that changes the permanent value or
  ends an override.
- In an editor's old copy, a booking whose START is a date or `now` is a new one whose START is
  past. So unless it's over, it starts at once, and the log has both. But if START is a date and
  that copy edits the setting, the edit stands, and the booking's line just goes.
- Once END has come, a booking that was seen before then is logged as missed, even if an edit would
  have ended it.
- A booking in a file that's missing is reported, and is logged as missed at its END. Its line is
  removed if the file comes back later. One in a file that's replaced by another is cancelled,
  unless that file has it too. An exact copy of a file has its bookings, with the same times.
- `status` calls a booking overdue if it should have started 5 s ago.

Files
- Saves less than about 50 ms apart, or during a round, count as one. Edits that inotify doesn't
  report, as on a network disk, are found within 30 s.
- A file that's open for writing isn't read or changed until it's closed. Linux only tells that to
  root or the file's owner. For anyone else, a file is read once it has been still for a second.
- A file is UTF-16 if it starts with that byte order mark. An expiry word anywhere in it gets it
  reported, and so does a remembered booking. What's remembered of it is kept until it can be read
  again, and that save is taken as one after downtime. So an edit that's only saved as UTF-16 isn't
  seen, even a permanent one.
- Hidden files and folders are ignored, and symbolic links aren't followed.
- A file is replaced whole and keeps its permissions, so its other hard links keep the old contents.
  It has to be on the same mount as the watched folder.
- A save that collides with an expiry or a start is put back, so the watcher's version shows for an
  instant. If the file has been saved yet again, it's kept as `.lapse/conflict-…` and reported. If
  that second save collides with the putting back, it's the one that's kept there. A disk that can't
  swap two files, such as NFS, leaves a short gap in which such a save is lost.
- A file that leaves the folder is remembered, and is unwound when it returns. An exact copy of a
  file is unwound too.
- A file that's renamed over another keeps its own values. But if it came with an override already
  in it and knows nothing that the other doesn't, or its lines were never seen, it's taken for a
  save of the other. A value from `then` only counts as known there once that `then` has left the
  line. Only the latest file to be replaced under a name is remembered, in case it comes back.
  The log calls it `a.conf (replaced)`, so a `--suffix` mustn't match a real file with such a name.
- A file that's saved by a rename continues the one that had its name. So files that trade names or
  move up one, and are then saved that way, go by their names if the renames weren't seen. That
  takes downtime, or renames in the middle of a round.
- A file that's renamed and edited permanently during downtime is taken for a new one, if its inode
  and its overrides don't show otherwise. The edit stands, but the old file is reported as missing,
  and the end of its overrides isn't logged.
- A file that comes under a name that the watcher has missed for over a minute is taken for the old
  one, come back. But if it's then renamed over another, it counts as a draft with a fresh name
  would, unless its inode shows that it's the old file and it came back with no new override. Until
  that rename, an override that ends goes back to the old file's value, with no warning.
- A new file is taken for one that has just gone if it has one of that file's overrides or bookings,
  differs from it only by overrides, or is exactly that file unwound. If that fits several files,
  the values underneath are unknown. A file that went over a minute ago gives way to one that has
  just gone, even if the name was its own.

The log and the watcher
- The log has overrides and bookings, what became of them and, marked ATTENTION, each problem that
  lasts 2 s. `once` logs problems without that wait. Permanent edits that end neither aren't logged,
  unless they're made by `then` and change the value. Entries also go to standard error.
- `shift.log` is created with mode 640, and may be rotated. If it's a link, nothing is added to it.
- `.lapse` is private, so open it to whoever should run `status`.
- Only one `watch` or `once` runs on a folder at a time. `watch` stops if the folder is moved, and
  neither starts if what's remembered is damaged.
