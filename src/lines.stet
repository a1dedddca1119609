// Splits standard input into lines.
import io
import system

// The lines of a whole input, less a byte-order mark at its start.
pub spec fn of(input: [u8]) -> [[u8]] {
  split(if input.starts_with([0xef, 0xbb, 0xbf]) { input[3..] } else { input })
}

// A line ends at LF, at CR, or at CR LF. The last one needs no ending.
spec fn split(text: [u8]) -> [[u8]] {
  decreases text.size

  if text.is_empty() { return [] }
  end = text.find_where(byte => byte is '\r' | '\n') else return [text]
  ending_size = if text[end] == '\r' and text.get(end + 1) == '\n' { 2 } else { 1 }
  [text[..end]] + split(text[end + ending_size..])
}

const byte_order_mark: [u8; 3] = [0xef, 0xbb, 0xbf]
const endings = ascii_set("\r\n")

pub unique type Lines { pub readonly input: io.Reader, is_after_cr: Bool = false }

// The lines that are still to come, if the whole input is `contents`.
pub spec fn Lines.remaining(self, contents: [u8]) -> [[u8]] {
  at = @input.position()
  from = if @is_after_cr and contents.get(at) == '\n' { at + 1 } else { at }
  if from <= contents.size { split(contents[from..]) } else { [] }
}

pub fn Lines.from_stdin() -> Lines {
  claim fails == io.Reader.fill failed _
  claim if succeeds { result.input.end == system.no_limit }
  claim if succeeds {
    any io.stdin() returned input { input.name == result.input.name }
  }

  claim every contents: List<u8> {
    if succeeds and io.holds(result.input.name, contents) {
      result.remaining(contents) == of(contents)
    }
  }

  var input = io.stdin()

  // It waits for a byte only while those before could be a mark, since they may be a whole line.
  for at, byte in byte_order_mark {
    if input.fill(at + 1) <= at or input.buffered()[at] != byte { return Lines { input } }
  }

  input.skip(byte_order_mark.size)
  Lines { input }
}

// Returns the next line without its ending, or none at the end of the input. It doesn't wait to see
// whether an LF follows a CR, so it's the next call that drops one.
pub fn Lines.next(edit self) -> List<u8>? {
  proved require @input.end == system.no_limit
  claim fails == io.Reader.fill failed _
  claim @input.name == old @input.name and @input.end == system.no_limit
  claim every contents: List<u8> {
    if succeeds and io.holds(@input.name, contents) {
      (old self).remaining(contents)
        == if result is some(line) { [line[..]] + @remaining(contents) } else { [] }
    }
  }

  if @is_after_cr and @input.fill(1) > 0 and @input.buffered()[0] == '\n' { @input.skip(1) }
  @is_after_cr = false

  spec start = @input.position()
  var line = List<u8>()
  while @input.fill(1) > 0 {
    invariant @input.name == old @input.name and @input.end == system.no_limit and not @is_after_cr
    invariant @input.position() == start + line.size
    invariant every byte in line { byte is not ('\r' | '\n') }
    invariant every contents: List<u8> {
      if io.holds(@input.name, contents) and not line.is_empty() {
        @input.position() <= contents.size and line == contents[start..@input.position()]
      }
    }

    arrived = @input.buffered()
    if arrived.find_in(endings) is some(end) {
      line.extend(arrived[..end])
      @is_after_cr = arrived[end] == '\r'
      @input.skip(end + 1)
      return line
    }

    line.extend(arrived)
    @input.skip(arrived.size)
  }

  if line.is_empty() { none } else { line }
}
