// Splits standard input into lines.

// The lines of a whole input, less a byte-order mark at its start.
pub spec fn of(input: [u8]) -> [[u8]] {
  split(if input.starts_with([0xef, 0xbb, 0xbf]) { input[3..] } else { input })
}

// A line ends at LF, at CR, or at CR LF. The last one needs no ending.
spec fn split(text: [u8]) -> [[u8]] {
  decreases text.size

  if text.is_empty() { return [] }
  end = text.find_where(byte => byte is '\r' | '\n') else return [text]
  ending_size = if text[end] == '\r' and text.get(end + 1) == '\n' { 2 } else { 1 }
  [text[..end]] + split(text[end + ending_size..])
}
