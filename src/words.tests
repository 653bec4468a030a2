table Piece | text: Str {
  letter    | "a"
  sinhala   | "ළු"
  digit     | "3"
  comma     | ","
  equals    | "="
  hash      | "#"
}

table Space   | text: Str {
  plain       | " "
  double      | "  "
  tab         | "\t"
  no_break    | "\u{a0}"
  en_quad     | "\u{2000}"
  ideographic | "\u{3000}"
}

// What's written between two spaces.
type Chunk = List<Piece> where 1 <= it.size <= 3

test "all that comes before a comment is read whole, unless it has a # and is refused" (
  indent: Space?,
  chunks: List<(Chunk, Space)>,
) {
  var text: Text = indent?.text else "", code = "", is_in_comment = false
  for (pieces, space) in chunks {
    chunk = pieces.map(piece => piece.text).join("")
    text += chunk + space.text
    if pieces[0] == :hash { is_in_comment = true }
    if not is_in_comment { code += chunk }
  }

  line = Line.new(1, text)
  expect (line.flaw is not none) == code.has('#')
  expect line.flaw is not none or line.words.join("") == code
}
