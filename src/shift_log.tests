import system { FakeDisk }

with Fs, Disk, FileInfo, FileControl = FakeDisk.new()

// Returns the log after those entries have been added to what it had.
fn appended(had: Str, entries: [Text], is_retry: Bool) -> Text {
  io.make_folders("site")
  io.save("site/shift.log", had)
  append(io.Folder.open_to_edit("site"), entries, is_retry)
  io.read_text("site/shift.log")
}

test "an entry gets a line of its own after a torn one" {
  expect appended("first\nsec", ["second"], each(true, false)) == "first\nsec\nsecond\n"
}

test "only a retry leaves out an entry that's already there" {
  expect appended("first\n", ["first", "second"], is_retry: true) == "first\nsecond\n"
  expect appended("first\n", ["first", "second"], is_retry: false) == "first\nfirst\nsecond\n"
}

test "a retry adds nothing twice, after a long batch or someone's own notes" {
  entries = List.filled_by(each(1, 1000), number => "{number}".pad_end(100, '.'))
  had = "{entries.join("\n")}\n{"Ann was here.\n".repeat(each(0, 100))}"
  expect appended(had, entries, is_retry: true) == had
}
