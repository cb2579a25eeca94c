// What a wording says, apart from how it's typeset.
type Piece =
  | word
  | one
  | five
  | one_point_five
  | dash
  | double_quote
  | single_quote
  | ellipsis
  | slash
  | less_than

// A piece, with the choices that a typesetter makes for it.
type Typed { piece: Piece, style: u8, space: u8 }

// The characters that have a Unicode property.
fn having(property: Str) -> List<Text> {
  ranges = unicode.property_ranges(property) else panic("it's a property")
  var chars = List<Text>()
  for range in ranges.chunks(2) {
    for code in range[0]..=range[1] { chars.push("{Char.of(u32(code)) else panic("it's valid")}") }
  }

  chars
}

fn Piece.styles(self) -> List<Text> {
  match self {
    :word => ["café", "CAFE\u{301}", "Ca\u{ad}fé"]
    :one => ["1"]
    :five => ["5"]
    :one_point_five => ["1.5"]
    :dash => having("Dash_Punctuation") + ["−"]
    :double_quote => ["\"", "“", "”", "„", "\u{201f}", "«", "»", "\u{ff02}"]
    :single_quote => ["'", "‘", "’", "‚", "‛", "‹", "›", "ʼ", "＇"]
    :ellipsis => ["…", "...", ". . ."]
    :slash => ["/"]
    :less_than => ["<"]
  }
}

fn Piece.is_mark(self) -> Bool { self is not :word | :one | :five | :one_point_five }

// Ends with a word, so that no piece is taken for closing punctuation.
fn typeset(pieces: [Typed]) -> Text {
  spaces = having("White_Space")
  var text = "", follows_mark = true
  for Typed { piece, style, space } in pieces {
    can_be_tight = follows_mark or piece.is_mark()
    for _ in 0..(Int(space) % 2 + if can_be_tight { 0 } else { 1 }) {
      text.add(spaces[Int(space) / 2 % spaces.size])
    }

    styles = piece.styles()
    text.add(styles[Int(style) % styles.size])
    follows_mark = piece.is_mark()
  }

  "{text} end"
}

test "a wording has one key, however it's typeset and closed" (pieces: List<Typed>, closing: u16) {
  plain = typeset(pieces.map(typed => Typed { ..typed, style: 0, space: 0 }))
  marks = having("Terminal_Punctuation")
  expect key(typeset(pieces) + marks[Int(closing) % marks.size]) == key(plain)
}

test "short wordings that say different things have different keys" (style: u8, space: u8) {
  var wordings: List<List<Piece>> = [[]]
  for _ in 0..3 {
    wordings = [[]] + wordings.flat_map(start => Piece.all.map(piece => start + [piece]))
  }

  var meanings = Map<Text, List<Piece>>()
  for pieces in wordings {
    text = typeset(pieces.map(piece => Typed { piece, style, space }))
    expect meanings.get_or_insert(key(text), pieces) == pieces
  }
}
