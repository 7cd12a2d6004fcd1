// Helpers for the tests of one file's memory, with no disk and no clock. Times are hours since
// 2027-01-08 00:00 UTC.
import zone { Zone }
import ./attention
import ./memory { Memory, News, Times }
import ./wording

pub fn hour(number: Int) -> Moment { Moment.from_seconds(1_799_366_400) + 1h * number }

// One file, with a watcher that looks at each save. The real one only keeps a receipt of its own
// write if the file has bookings. Otherwise it just sees that write as one more save.
pub data Desk {
  keeps_receipts: Bool = false,
  memory: Memory = Memory.new(),
  text: Text = "",
  now: Moment = hour(0),
  news: List<Text> = [],  // as the log has it, but without the file's name or that day's date
}

pub fn after_saves(texts: [Str], take desk: Desk = Desk {}) -> Desk {
  for text in texts { desk.save(text) }
  desk
}

pub fn Desk.save(edit self, text: Str) {
  @text = text
  @note(@memory.see(text, Times { saved: @now, now: @now, local: Zone.new_utc() }))
}

// Makes one write, if one is due.
pub fn Desk.write(edit self) {
  contents = @memory.rewritten(@now) else return
  if not @keeps_receipts { return @save(contents.utf8_lossy()) }
  @note(@memory.see_write(@text, contents, @now, Zone.new_utc()))
  @text = contents.utf8_lossy()
}

// Does all that's due at that hour, and returns the file. The watcher may find that a hidden
// override has expired before its write or after it, so each kind of desk tries one order.
pub fn Desk.at(edit self, number: Int) -> Text {
  @now = hour(number)
  if not @keeps_receipts { @drop_hidden() }
  @write()
  if @keeps_receipts { @drop_hidden() }
  expect @memory.rewritten(@now) is none
  @text
}

fn Desk.drop_hidden(edit self) { @note(News { events: @memory.drop_hidden(@now) }) }

fn Desk.note(edit self, news: News) {
  for entry in wording.news_entries("a.conf", news, Zone.new_utc()) {
    @news.push(entry.trim_prefix("a.conf: ").replace("2027-01-08 ", ""))
  }
}

pub fn Desk.needs_attention(self) -> Bool { not attention.in_lines(@memory, @now).is_empty() }
