// Finds the end of a value that's on several lines: a list, a string with three quote marks, or
// lines that end in a backslash.
part of lines

// One line of a value. Any string with three quote marks is before `bare`, and its comment starts
// at `comment`. Both count from the start of its text. `fewest_lists` is the fewest that are open
// at any point where the value could end.
data Row { line: Line, bare: Size = 0, comment: Size, fewest_lists: Int? = none }

fn Row.is_closed(self) -> Bool { @fewest_lists is some(lists) and lists <= 0 }

fn Row.value(self, contents: [u8]) -> [u8] { @line.of(contents)[..@comment].trim() }

fn plain_row(line: Line, contents: [u8]) -> Row {
  text = line.of(contents)
  indent = text.skip(0, blanks)
  Row { line, comment: indent + find_comment(text[indent..]) }
}

table Quotes | marks: Str {
  double     | `"""`
  single     | "'''"
}

fn quotes_at(text: [u8]) -> Quotes? {
  Quotes.all.first_where(quotes => text.starts_with(quotes.marks))
}

// What's open at some point in a value.
data Nesting { lists: Int = 0, string: Quotes? = none }

// Follows the brackets and the strings through one line.
fn Nesting.read(edit self, line: Line, contents: [u8]) -> Row {
  text = line.of(contents)
  var at: Size = 0, bare: Size = 0, fewest_lists: Int? = none
  while at < text.size {
    byte = text[at]
    may_close = byte == ']' or @string is not none
    if @string is some(quotes) {
      if text[at..].starts_with(quotes.marks) {
        @string = none
        at += text[at..].find_where(each => each != byte) else text.size - at
      } else {
        at = min(at + if byte == '\\' and quotes is :double { 2 } else { 1 }, text.size)
      }

      bare = at
    } else if starts_comment_in_list(text, at) {
      break
    } else if byte is '"' | '\'' and (at == 0 or before_items.has(text[at - 1])) {
      @string = quotes_at(text[at..])
      at += if @string is none { max(quoted_size(text[at..]), 1) } else { 3 }
    } else {
      if byte == '[' { @lists += 1 }
      if byte == ']' { @lists -= 1 }
      at += 1
    }

    // Once it's closed, nothing opens it again but the rest of a table like `{ a = [], b = [`.
    if may_close and @string is none and text.get(text.skip(at, blanks)) is not some(',' | '}') {
      fewest_lists = min(fewest_lists else @lists, @lists)
    }
  }

  if @string is none { fewest_lists = min(fewest_lists else @lists, @lists) }
  Row { line, bare, comment: at, fewest_lists }
}

const before_list_comment = ascii_set(",\"']")

fn starts_comment_in_list(text: [u8], at: Size) -> Bool {
  comment_marks.has(text[at])
    and (at == 0
      or is_plainly_comment(text, at)
      or (text[at] == '#' and before_list_comment.has(text[at - 1])))
}

// Returns the lines of the value that starts on a setting's line, or nothing if that's the only
// one.
fn rows_of(setting: Setting, contents: [u8], edit reaches: List<Reach>) -> List<Row> {
  first = Line { text: setting.text_span, next: setting.line_span.end }
  var rows = rows_until_closed(first, contents, edit reaches)
  if rows.is_empty() {
    if not setting.value.ends_with("\\") { return [] }
    rows.push(plain_row(first, contents))
  }

  indent = contents[setting.line_span.start..].skip(0, blanks)
  while rows[rows.size - 1].value(contents).ends_with("\\") {
    line = line_at(contents, rows[rows.size - 1].line.next)
    if line.of(contents).trim().is_empty() or line.of(contents).skip(0, blanks) <= indent { break }
    rows.push(plain_row(line, contents))
  }

  if rows.size > 1 { rows } else { [] }
}

fn can_nest(text: [u8]) -> Bool {
  text.first() is some('[' | '{') or quotes_at(text) is not none
}

// Whether a value's line leaves a list or a string open.
pub fn is_open(text: [u8]) -> Bool {
  var nesting = Nesting {}
  can_nest(text) and not nesting.read(line_at(text, 0), text).is_closed()
}

// Returns nothing unless `first` opens a list or a string that a later line closes. `reaches` is
// filled in once a search has failed, so that no other has to read the rest of the file in vain.
fn rows_until_closed(first: Line, contents: [u8], edit reaches: List<Reach>) -> List<Row> {
  if not can_nest(first.of(contents)) { return [] }
  var nesting = Nesting {}, row = nesting.read(first, contents)
  if row.is_closed() or is_left_open(contents[first.text.start..]) { return [] }
  if reaches.get(reaches.partition_point(reach => reach.start < first.next)) is some(reach)
      and not reach.closes(nesting) {
    return []
  }

  var rows: List<Row> = [row]
  while row.line.next < contents.size {
    row = nesting.read(line_at(contents, row.line.next), contents)
    rows.push(row)
    if row.is_closed() { return rows }
  }

  reaches = reaches_of(rows[1..].map(each => each.line), contents)
  []
}

// The most lists that can be open at the start of a line, and be closed by the end of the file.
// That depends on which of `open_strings` is open too, and is none if a string never closes.
data Reach { start: Size, lists: [Int?; 3] }

const open_strings: [Quotes?; 3] = [none, :double, :single]

fn Reach.most_lists(self, string: Quotes?) -> Int? {
  @lists[open_strings.find(string) else panic("they're all there")]
}

fn Reach.closes(self, nesting: Nesting) -> Bool {
  @most_lists(nesting.string) is some(most) and nesting.lists <= most
}

// `ending` are the last lines of the file.
fn reaches_of(ending: [Line], contents: [u8]) -> List<Reach> {
  var reaches = List<Reach>()
  for line in reverse ending {
    var lists: [Int?; 3] = [none, none, none]
    for at, string in open_strings {
      var nesting = Nesting { string }
      here = nesting.read(line, contents).fewest_lists.map(fewest => -fewest)
      later = reaches.last()?.most_lists(nesting.string).map(most => most - nesting.lists)
      lists[at] = [here, later].filter_map(most => most).max()
    }

    reaches.push(Reach { start: line.text.start, lists })
  }

  reaches.reverse()
  reaches
}

// Whether `text` starts with a string that lacks its closing marks, since the next ones open
// another setting's string. They do if they start a value, and the ones after them don't.
fn is_left_open(text: [u8]) -> Bool {
  quotes = quotes_at(text) else return false
  (own, some(rest)) = text[3..].cut_bytes(quotes.marks) else return true
  (other, some(_)) = rest.cut_bytes(quotes.marks) else return false
  ends_at_value(own) and not ends_at_value(other)
}

// Whether `text` ends with a line that's just `name =`.
fn ends_at_value(text: [u8]) -> Bool {
  line = text.cut_last('\n').1 else return false
  split_setting(line) is some((_, text_start)) and text_start == line.size
}

// Returns the setting with the whole of its value. The comments before its last line are part of
// that.
fn with_rows(take first: Setting, rows: [Row], contents: [u8]) -> Setting {
  last = rows[rows.size - 1]
  line = line_at(contents, last.line.text.start)
  text_span = Span { start: first.text_span.start, end: line.text.end }
  value_end = if last.value(contents).is_empty() {
    line.text.end
  } else {
    line.text.start + last.comment
  }

  Setting {
    key: take first.key,
    value: contents[text_span.start..value_end].trim(),
    text: contents[text_span.start..text_span.end],
    expiry: none,
    misplaced: if has_expiry(rows, contents) { :in_long_value } else { none },
    then: none,
    text_span,
    line_span: Span { start: first.line_span.start, end: line.next },
  }
}

// As on one line, an expiry in the value itself counts too, unless a comment denies it.
fn has_expiry(rows: [Row], contents: [u8]) -> Bool {
  var is_in_value = false, is_denied = false
  for row in rows {
    text = row.line.of(contents)
    if has_expiry_comment(text, row.comment) { return true }
    if find_expiry_word(text, row.comment) is not none and find_expiry(text, row.comment) is none {
      is_denied = true
    }

    quoted = text[..row.bare]
    if has_expiry_comment(quoted, find_comment(quoted))
        or has_unmarked_expiry(text[row.bare..row.comment]) {
      is_in_value = true
    }
  }

  is_in_value and not is_denied
}

// On a line of its own, a comment has to start with the expiry word.
fn has_expiry_comment(text: [u8], comment: Size) -> Bool {
  find_expiry(text, comment) is not none
    and (not text[..comment].trim().is_empty() or starts_with_expiry_word(text[comment + 1..]))
}

fn lookalikes_among(rows: [Row], contents: [u8]) -> List<Setting> {
  rows[1..].filter_map(row => parse_setting(row.line.of(contents), [], row.line.text))
}

// A booking among a value's lines can't be read, since removing it would change part of the value.
fn bookings_among(rows: [Row], contents: [u8]) -> List<BookingLine> {
  rows[1..].filter_map(row => {
    trimmed = row.line.of(contents).trim()
    if row.bare > 0 or trimmed.first() is not some('#' | ';') { return none }
    line_span = Span { start: row.line.text.start, end: row.line.next }
    BookingLine { ..try parse_booking(trimmed, [], line_span), request: none }
  })
}
