test shown {
  "Section 4 (a)"  => "Section 4 (a)"
  "x\u{202e}y"     => "xy"
  "סעיף 4"         => "\u{2068}סעיף 4\u{2069}"
  "\u{2069}المادة" => "\u{2068}المادة\u{2069}"
  "א\nב\u{2029}ג"  => "\u{2068}א ב ג\u{2069}"
}

expect shown_in(Sentence { before: "Purpose: ", typed: "א\n\nB", keeps_lines: true })
  == "Purpose: \u{2068}א\u{2069}\n\nB"

expect shown_in(Sentence { before: "R1 “", typed: "א\nB", after: "”" })
  == "R1 “\u{2068}א B\u{2069}”"

test "each line of a marked text has its own isolate, which is never marked" {
  marked = [Piece { change: :removed, text: "א\n4" }, Piece { change: :added, text: "5" }]
  expect isolated(marked).map(it => (it.change, it.text)) == [
    (:same, "\u{2068}"),
    (:removed, "א"),
    (:same, "\u{2069}"),
    (:removed, "\n"),
    (:same, "\u{2068}"),
    (:removed, "4"),
    (:same, "\u{2068}\u{2069}"),
    (:added, "5"),
    (:same, "\u{2069}"),
  ]
}
