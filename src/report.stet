// Lays out a decoded scan for the clerk.
import ./label { Field }

const identifier_width = 6
const title_width = 22

// Returns a heading and a line for each field. Every line ends with a line break.
pub fn render(scan_number: Int, fields: [Field]) -> Text {
  var lines = "scan {scan_number}\n"
  for field in fields {
    identifier = field.element.identifier
    code = identifier.text().pad_end(identifier_width)
    title = identifier.kind.title.pad_end(title_width)
    lines.add("  {code} {title} {field.value.text()}\n")
  }

  lines
}
