// What the redline marks.
import extra/prose_diff { Paragraph, Row }
import ../../share/content { Content }
import ../../share/wording

pub fn rows(approved: Content, now: Content) -> List<Row> {
  prose_diff.compare(paragraphs(approved), paragraphs(now))
}

// Each part is one paragraph whatever it holds, so a line break in a name can't forge another.
fn paragraphs(content: Content) -> List<Paragraph> {
  wording.lines(content).map(text => Paragraph { spans: [prose_diff.Span { text }] })
}
