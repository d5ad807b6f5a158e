// What the redline marks. Given whole tables, prose_diff would guess which line became which, so
// they're paired here by number.
import diff
import extra/prose_diff { Change, Paragraph, Piece, Row, RowChange }
import ../../share/content { Content }
import ../../share/wording { Sentence }
import ./typed

pub fn rows(approved: Content, now: Content) -> List<Row> {
  (before, after) = (wording.placed_lines(approved), wording.placed_lines(now))
  var found = List<Row>()
  for place in Set.of((before + after).map(it => it.place).sorted_by(it => it.order())) {
    old_index = before.find_where(it => it.place == place)
    new_index = after.find_where(it => it.place == place)
    old_line = old_index.map(i => before[i].sentence)
    new_line = new_index.map(i => after[i].sentence)
    found.push(Row {
      change: row_change(old_line, new_line),
      kind: :paragraph,
      pieces: line_pieces(old_line else Sentence {}, new_line else Sentence {}),
      old_index,
      new_index,
    })
  }

  found
}

// A line is none in a table that doesn't have it.
fn row_change(was: Sentence?, now: Sentence?) -> RowChange {
  if was is none { return :added }
  if now is none { return :removed }
  if was == now { :unchanged } else { :edited }
}

// This does for a marked line what `typed.shown_in` does for a plain one.
fn line_pieces(was: Sentence, now: Sentence) -> List<Piece> {
  if not typed.has_right_to_left(was.typed + now.typed) { return pieces(was.text(), now.text()) }
  pieces(was.before, now.before)
    + typed.isolated(pieces(was.typed, now.typed))
    + pieces(was.after, now.after)
}

// diff_view spells out a control character that was added or removed, but obeys one that wasn't.
fn pieces(was: Str, now: Str) -> List<Piece> {
  changed_words(was, now).map(it => if it.change is :same {
    Piece { ..it, text: typed.without_controls(it.text) }
  } else {
    it
  })
}

// prose_diff keeps a figure in one piece, but won't compare two texts that have little in common.
fn changed_words(was: Str, now: Str) -> List<Piece> {
  if prose_diff.compare([paragraph(was)], [paragraph(now)]) is [row] { return row.pieces }

  diff.words(was, now).map(it => Piece { change: change_of(it.kind), text: it.text })
}

fn paragraph(text: Str) -> Paragraph { Paragraph { spans: [prose_diff.Span { text }] } }

table change_of(kind: diff.ChangeKind) -> Change {
  :same or :collapsed => :same
  :removed            => :removed
  :added              => :added
}
