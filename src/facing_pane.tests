import ./pieces { Piece }

test "every edge of a piece is in its stencil, and every stencil fits" {
  for piece in Piece.all {
    lines = stencil(piece.shape)
    expect lines.all(line => line.char_count() <= picture_width)
    for place in piece.shape.edges { expect lines.any(line => line.contains(place.name[..1])) }
  }
}
