// Finds the WHEN and the `then VALUE` in an expiry comment, and spots an expiry that lacks its
// mark.
part of lines

const letters = ascii_set_where(c => c.is_letter())
const after_expiry_word = ascii_set(" \t:")
const note_marks = ascii_set("#;,()")
const after_word = ascii_set_where(c => c.is_space() or c is ',' | '"' | '\'' | '#' | ';')
const full_stops = ascii_set(".!")

// What the text after a setting's `=` says of an expiry. The positions are in that text.
data Reading {
  comment: Size,
  expiry: Span?,
  then: Span?,
  is_unmarked: Bool,  // whether the value itself has one, like `// expires 22:00`
}

fn read_text(text: [u8]) -> Reading {
  comment = find_comment(text)
  is_unmarked = find_expiry_word(text, comment) is none and has_unmarked_expiry(text[..comment])
  marked = find_expiry(text, comment)
  then = if marked is some(span) { find_then(text, comment, span.start) } else { none }
  Reading { comment, expiry: then?.time else marked, then: then?.value, is_unmarked }
}

fn is_expiry_word(word: [u8]) -> Bool {
  ["expires", "expire", "expiry"].any(known => word.equals_no_case_ascii(known))
}

fn starts_with_expiry_word(comment: [u8]) -> Bool {
  start = comment.skip(0, blanks)
  is_expiry_word(comment[start..comment.skip(start, letters)])
}

// Returns the position after the first expiry word at or beyond `from`.
fn find_expiry_word(text: [u8], from: Size) -> Size? {
  var at = from
  while at < text.size {
    end = text.skip(at, letters)
    if is_expiry_word(text[at..end]) { return end }
    at = end + 1
  }

  none
}

// Whether any word of it is an expiry word, in a comment or not.
pub fn has_expiry_word(text: [u8]) -> Bool { find_expiry_word(text, 0) is not none }

// The time runs from the expiry word to a note, or to the end of the line.
fn find_expiry(text: [u8], comment: Size) -> Span? {
  word_end = try find_expiry_word(text, comment)
  start = text.skip(word_end, after_expiry_word)

  // Two expiries are returned as one that can't be read, so that neither is silently ignored.
  if find_expiry_word(text, start) is not none { return Span { start, end: text.size } }
  rest = text[start..]
  written = rest[..find_note(rest)].trim_end()
  if is_denial(text[comment..word_end], written) { return none }
  Span { start, end: start + written.size }
}

// Returns where the note after a time starts, or the size if there's none.
fn find_note(text: [u8]) -> Size {
  min(text.find_in(note_marks) else text.size, text.find_bytes(" - ") else text.size)
}

data ThenSpans { time: Span, value: Span }

// Reads the `WHEN then VALUE` at `start`. If that's malformed, `then` is left as part of the time,
// which can't be read.
fn find_then(text: [u8], comment: Size, start: Size) -> ThenSpans? {
  word = start + try find_then_word(text[start..])
  value_start = text.skip(word + "then".size, blanks)
  rest = text[value_start..]
  size = if rest.starts_with("\"") {
    quoted_size(rest)
  } else {
    rest.find_in(after_word) else rest.size
  }

  (value, note) = (rest[..size], rest[size..].trim_start())
  if value.is_empty() or note.first() is not (none | some(',')) { return none }

  // A second expiry mustn't be ignored, and the value has to be permanent on its own line.
  if find_expiry_word(note, 0) is not none or has_unmarked_expiry(value) { return none }

  // The last bracket of `(expires 22:00 then 20)` may not be the value's.
  lead = text[comment..start]
  if value.ends_with(")") and lead.find_last('(') is some(open) and not lead[open..].has(')') {
    return none
  }

  ThenSpans {
    time: Span { start, end: start + text[start..word].trim_end().size },
    value: Span { start: value_start, end: value_start + size },
  }
}

// Finds the word `then` between blanks, before any note.
fn find_then_word(text: [u8]) -> Size? {
  for at in 1..find_note(text) {
    if blanks.has(text[at - 1])
        and text[at..].first_items(4).equals_no_case_ascii("then")
        and text.get(at + 4) is some(' ' | '\t') {
      return at
    }
  }

  none
}

// Whether a comment says "no expiry", "expires never" or the like, and nothing that could be a
// time. `lead` is the comment as far as its expiry word, and `written` is what's in place of the
// time.
fn is_denial(lead: [u8], written: [u8]) -> Bool {
  answer = written.trim_chars(full_stops)
  if not answer.is_empty() {
    return ["never", "none"].any(word => answer.equals_no_case_ascii(word))
  }

  [.., previous, _] = lead.words().list() else return false
  word = previous.trim_chars(note_marks).lower_ascii()
  ["no", "not", "never", "without"].any(denial => word == denial.bytes) or word.ends_with("n't")
}

// Whether a value is like `24 // expires 22:00` or `24 (expires in 2h)`, outside quotes.
fn has_unmarked_expiry(value: [u8]) -> Bool {
  var at: Size = 0
  while at < value.size {
    (before, rest) = (value[..at], value[at..])
    if (before.last() is some(' ' | '\t' | '(') or before.ends_with("//"))
        and starts_with_expiry(rest) {
      return true
    }

    at = skip_byte_or_string(value, at)
  }

  false
}

// Whether `text` starts with an expiry word and what looks like a time.
fn starts_with_expiry(text: [u8]) -> Bool {
  word_end = text.skip(0, letters)
  if not is_expiry_word(text[..word_end]) { return false }
  colon = text.skip(word_end, blanks)
  start = if text.get(colon) == ':' { text.skip(colon + 1, blanks) } else { colon }
  word = text[start..text.skip(start, letters)]
  is_time = text.get(skip_day_words(text, start)) is some('0'..='9')
    or ["in", "now"].any(known => word.equals_no_case_ascii(known))
  start > word_end and is_time
}

// Returns the position after words like the "on mon at" of "on mon at 06:00".
fn skip_day_words(text: [u8], from: Size) -> Size {
  var at = from
  loop {
    end = text.skip(at, letters)
    word = text[at..end]
    is_known = ["at", "on", "tomorrow"].any(known => word.equals_no_case_ascii(known))
    if not is_known and when.weekday(word) is none { return at }
    at = text.skip(end, blanks)
  }
}
