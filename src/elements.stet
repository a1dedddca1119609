// A field's place in a scan, and the checks on it that barcodes and typed text share.
import ./gs1
import ./identifiers { Identifier }
import ./rejection { Problem, Rejection }

// One field's place in a scan. Its identifier is at `start..data_start`, with its brackets and any
// spaces if it's typed, and its data follows.
pub data Element { identifier: Identifier, start: Size, data_start: Size, end: Size }
  where start < data_start <= end

pub fn Element.data_in(self, scan: [u8]) -> [u8] { scan[@data_start..@end] }

// The field as it's written in the scan, typed or not, which is how GS1's rules see it.
pub spec fn Element.as_written(self, scan: [u8]) -> gs1.Field {
  data = if @end <= scan.size { scan[@data_start..@end] } else { [] }
  gs1.Field { start: @start, code: @identifier.code, data_start: @data_start, data }
}

// Fails unless the identifier allows this much data.
pub fn Element.check_size(self, scan: [u8]) {
  require @end <= scan.size
  claim succeeds == gs1.allows_size(@identifier.code, @end - @data_start)

  size = @end - @data_start
  (shortest, longest) = match @identifier.kind.length {
    :fixed(exact) => (exact, exact)
    :separated(low, high) => (low, high)
    :groups(group, most) => (max(size, 1).round_up(group), group * most)
  }

  if shortest <= size <= longest { return }

  @check_ascii(scan)
  problem: Problem = if size > longest {
    :too_long(@identifier, size, longest)
  } else {
    :too_short(@identifier, size, shortest)
  }

  fail Rejection { at: @start, problem }
}

// Sizes and positions count bytes, which only match characters in ASCII.
pub fn Element.check_ascii(self, scan: [u8]) {
  require @end <= scan.size

  data = @data_in(scan)
  if data.find_where(byte => byte >= 0x80) is some(at) {
    fail Rejection { at: @data_start + at, problem: :bad_character(@identifier, data[at]) }
  }
}
