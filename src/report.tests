import ./rejection { Rejection }
import ./tests/printer { longest_fields }

// Returns the scan's report, or why it's rejected.
pub fn answer_to(scan: Str) -> Text {
  render(1, label.decode(scan, 2027)) catch rejection { rejection.message() }
}

test "each identifier has its title, and takes its longest data but no more" {
  extra = each("1", "036")
  for (code, data, title) in longest_fields {
    expect render(1, label.decode(code + data, 2027)).contains(" {title.pad_end(22)} ")
    expect label.decode(code + data + extra, 2027) fails Rejection { .. }
  }
}
