// Changes some spans of a file or a line, and keeps every other byte.
import ./lines { Span }

pub data Splice { span: Span, bytes: List<u8> }

// Where the last of those splices ends.
spec fn end_of(splices: [Splice]) -> Int { splices.last()?.span.end else 0 }

spec fn part(contents: [u8], start: Int, end: Int) -> [u8] {
  if 0 <= start <= end <= contents.size { contents[start..end] } else { [] }
}

// For each splice, the bytes that were between it and the one before, and then its own.
spec fn spliced_so_far(contents: [u8], splices: [Splice]) -> [u8] {
  last = splices.last() else return []
  earlier = splices[..splices.size - 1]
  spliced_so_far(contents, earlier) + part(contents, end_of(earlier), last.span.start) + last.bytes
}

// The contents with each span replaced, and every other byte as it was.
pub spec fn with_splices(contents: [u8], splices: [Splice]) -> [u8] {
  spliced_so_far(contents, splices) + part(contents, end_of(splices), contents.size)
}

// The splices have to be in order, and mustn't overlap.
pub fn apply(contents: [u8], splices: [Splice]) -> List<u8> {
  claim result == with_splices(contents, splices)

  var spliced = List<u8>(), done: Size = 0
  for at, splice in splices {
    invariant done == end_of(splices[..at]) and spliced == spliced_so_far(contents, splices[..at])

    spliced.extend(contents[done..splice.span.start])
    spliced.extend(splice.bytes)
    done = splice.span.end
  }

  spliced.extend(contents[done..])
  spliced
}
