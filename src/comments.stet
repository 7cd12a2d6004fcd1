// Finds where a line's comment starts, which a mark inside a value or a heading doesn't show.
part of lines

// The marks in `Ann's`, `12"` and `\"` open no quotes.
const before_literal_quotes = ascii_set_where(c => c.is_letter() or c.is_digit() or c == '\\')

// Returns where the comment starts, or the size if there's none. A mark that's part of a value, as
// in `#ff0000`, `mon;tue` or `["Room # 4"]`, doesn't start one. But one that touches the value does
// if the line's only expiry follows it, as in `24; board meeting, expires 22:00`.
pub fn find_comment(text: [u8]) -> Size {
  is_list = text.first() is some('[' | '{')
  var at = quoted_size(text), last_mark: Size? = none, before_expiry: Size? = none
  while at < text.size {
    if comment_marks.has(text[at]) {
      if is_plainly_comment(text, at) { break }
      last_mark = at
    } else if before_expiry is none and introduces_time(text, at) {
      before_expiry = last_mark
    }

    at += 1 + if is_list and before_items.has(text[at]) { quoted_size(text[at + 1..]) } else { 0 }
  }

  if find_expiry_word(text, at) is none { before_expiry else at } else { at }
}

// A mark inside a heading's brackets is part of its name, so long as they're closed.
fn find_heading_comment(heading: [u8]) -> Size {
  var at: Size = 0, depth = 0
  while at < heading.size {
    match heading[at] {
      '[' => depth += 1
      ']' => depth -= 1
      '#' | ';' if depth <= 0 => return at
      else => {}
    }

    at = skip_byte_or_string(heading, at)
  }

  if depth <= 0 { heading.size } else { find_comment(heading) }
}

// Returns the position after the quoted string that starts at `at`, or else after that byte.
fn skip_byte_or_string(text: [u8], at: Size) -> Size {
  is_literal = text[..at].last() is some(previous) and before_literal_quotes.has(previous)
  at + if is_literal { 1 } else { max(quoted_size(text[at..]), 1) }
}

fn is_plainly_comment(text: [u8], mark: Size) -> Bool {
  rest = text[mark + 1..]
  follows_blank = mark > 0 and blanks.has(text[mark - 1])
  stands_alone = text[mark] == '#' and rest.first() is none | some(' ' | '\t')
  follows_blank or stands_alone or starts_with_expiry_word(rest)
}

// Whether an expiry word starts there, and isn't part of something like `?expires=1`.
fn introduces_time(text: [u8], at: Size) -> Bool {
  if at > 0 and letters.has(text[at - 1]) { return false }
  end = text.skip(at, letters)
  is_expiry_word(text[at..end]) and text.get(end) is some(next) and after_expiry_word.has(next)
}

// Returns the size of the quoted string that `text` starts with, or 0 if it doesn't.
fn quoted_size(text: [u8]) -> Size {
  quote = text.first() else return 0
  if quote is not ('"' | '\'') { return 0 }
  var at = 1
  while at < text.size {
    if text[at] == quote { return at + 1 }
    at += if quote == '"' and text[at] == '\\' { 2 } else { 1 }
  }

  0
}
