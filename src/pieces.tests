// Generated talks, for the tests of search.stet and savings.stet.

// With so few pieces, phrases often overlap, and short forms are often words of the talk.
pub table Piece | text: Str {
  a             | "a "
  bee           | "bee "
  capital       | "Bee "
  long          | "déjà "
  joined        | "bee-"
  comma         | "a, "
  bracket       | "("
  glued         | "a"
  dash          | "- "
}

pub type Transcript = List<Piece> where it.size <= 12

pub fn joined(pieces: [Piece]) -> Text { pieces.map(piece => piece.text).join("") }
