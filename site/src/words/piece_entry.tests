import ../rules/generated { any_project }

// The form holds a pin as text, so it could shift one that nobody had touched.
test "a form changes only the field that was typed in" (seed: u32) {
  for _, piece in any_project(seed).pieces {
    entry = PieceEntry.of(piece)
    expect entry.to_piece(piece.spot) == piece
    expect PieceEntry { ..entry, size: "7" }.to_piece(piece.spot) == Piece { ..piece, size: 7 }
  }
}
