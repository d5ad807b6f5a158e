// What the redline marks. Given whole tables, prose_diff would guess which line became which, so
// they're paired here by number.
import diff
import extra/prose_diff { Change, Paragraph, Piece, Row, RowChange }
import ../../share/content { Content }
import ../../share/wording

pub fn rows(approved: Content, now: Content) -> List<Row> {
  (before, after) = (wording.placed_lines(approved), wording.placed_lines(now))
  var found = List<Row>()
  for place in Set.of((before + after).map(it => it.place).sorted()) {
    old_index = before.find_where(it => it.place == place)
    new_index = after.find_where(it => it.place == place)
    (change, pieces) =
      compare(old_index.map(i => before[i].text) else "", new_index.map(i => after[i].text) else "")
    found.push(Row { change, kind: :paragraph, pieces, old_index, new_index })
  }

  found
}

// A line is empty in a table that doesn't have it.
fn compare(was: Str, now: Str) -> (RowChange, List<Piece>) {
  if was == now { return (:unchanged, [Piece { change: :same, text: now }]) }
  if was.is_empty() { return (:added, [Piece { change: :added, text: now }]) }
  if now.is_empty() { return (:removed, [Piece { change: :removed, text: was }]) }
  (:edited, changed_words(was, now))
}

// prose_diff keeps a figure in one piece, but won't compare two texts that have little in common.
fn changed_words(was: Str, now: Str) -> List<Piece> {
  if prose_diff.compare([paragraph(was)], [paragraph(now)]) is [row] { return row.pieces }
  diff.words(was, now).map(it => Piece { change: change_of(it.kind), text: it.text })
}

fn paragraph(text: Str) -> Paragraph { Paragraph { spans: [prose_diff.Span { text }] } }

table change_of(kind: diff.ChangeKind) -> Change {
  :same or :collapsed => :same
  :removed            => :removed
  :added              => :added
}
