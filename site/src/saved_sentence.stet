// Finds what was typed in a sentence that the history saved as plain text. That's one of
// `wording.lines` or an entry's summary, as this build or any earlier one worded it. Every other
// screen gets its Sentence from wording.stet, and has nothing to parse.
import ../../share/wording { Sentence }

pub fn parse(saved: Str) -> Sentence {
  if saved.strip_prefix("Title: ") is some(typed) { return Sentence { before: "Title: ", typed } }
  if saved.strip_prefix("Purpose: ") is some(typed) {
    return Sentence { before: "Purpose: ", typed, keeps_lines: true }
  }

  // A test's reason is in brackets, and a rule's name or an original's title is in quotation marks.
  // The app's own words have no others, so the outermost pair is the app's.
  is_test = saved.starts_with("T")
  (open, close) = if is_test { ("(", ")") } else { ("“", "”") }
  if saved.cut_text(open) is (before, some(rest)) and rest.find_last_bytes(close) is some(end) {
    return Sentence { before: "{before}{open}", typed: rest[..end], after: rest[end..] }
  }

  Sentence { before: saved }
}
