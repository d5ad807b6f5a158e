// Shows what people have typed, so that it can't change how the words around it read. Every name,
// title, purpose and reason goes through here on its way to a screen, and is saved as it was typed.
import extra/prose_diff { Piece }
import ../../share/wording { Sentence }

// A browser lays out what's between these by itself, in the direction of its first letter.
const isolate_start = "\u{2068}"
const isolate_end = "\u{2069}"

pub fn shown(typed: Str) -> Text {
  plain = without_controls(typed)
  if has_right_to_left(plain) {
    "{isolate_start}{one_paragraph(plain)}{isolate_end}"
  } else {
    plain
  }
}

// For a purpose, whose lines are shown as they were typed.
pub fn shown_by_line(typed: Str) -> Text {
  by_line(typed, line => [shown(line)], line_break: [Text("\n")]).join("")
}

pub fn shown_in(sentence: Sentence) -> Text {
  Sentence { before, typed, after, keeps_lines } = sentence
  before + (if keeps_lines { shown_by_line(typed) } else { shown(typed) }) + after
}

// For a text that the redline has cut into pieces. It would spell out an isolate that was in a
// marked piece, so each goes in a piece of its own.
pub fn isolated(marked: [Piece]) -> List<Piece> {
  var found: List<Piece> = [unmarked(isolate_start)]
  for piece in marked {
    // Without something between them, an old figure and a new one would be laid out as one.
    if piece.change is :added and found.last()?.change == :removed {
      found.push(unmarked("{isolate_start}{isolate_end}"))
    }

    Piece { change, text, .. } = piece
    found.append(
      by_line(
        text,
        line => if line == "" { [] } else { [Piece { change, text: one_paragraph(line) }] },
        line_break: [unmarked(isolate_end), Piece { change, text: "\n" }, unmarked(isolate_start)],
      )
    )
  }

  found + [unmarked(isolate_end)]
}

fn unmarked(text: Str) -> Piece { Piece { change: :same, text } }

// A line break would end an isolate, so a text that keeps its lines is shown one line at a time.
fn by_line<T: Copy + Owned>(text: Str, show: fn(Str) -> List<T>, line_break: [T]) -> List<T> {
  text.split('\n').list().map(line => show(line)).join(line_break)
}

// Leaves out the overrides, embeddings and isolates, with which text could get out of its own.
pub fn without_controls(typed: Str) -> Text {
  var kept = ""
  for c in typed.chars {
    if c is not '\u{202a}'..='\u{202e}' | '\u{2066}'..='\u{2069}' { kept.push_char(c) }
  }

  kept
}

// These are the blocks that Unicode keeps for such scripts, and the right-to-left mark.
pub fn has_right_to_left(text: Str) -> Bool {
  text.chars.any(
    c => c is '\u{590}'..='\u{8ff}' | '\u{200f}' | '\u{fb1d}'..='\u{fdff}' | '\u{fe70}'..='\u{feff}'
      | '\u{10800}'..='\u{10fff}' | '\u{1e800}'..='\u{1efff}'
  )
}

// The end of a paragraph would end an isolate too, so each becomes a space.
fn one_paragraph(text: Str) -> Text {
  var joined = ""
  for c in text.chars {
    joined.push_char(
      if c is '\n' | '\r' | '\u{1c}'..='\u{1e}' | '\u{85}' | '\u{2029}' { ' ' } else { c }
    )
  }

  joined
}
