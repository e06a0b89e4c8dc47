// Putting on a trim, and sewing a seam.
part of work

// Slips a trim onto the right side of `host`, ready to be sewn.
pub fn Work.add_trim(edit self, trim: Piece, host: Piece) {
  claim every piece: Piece {
    @copies(piece) == (old self).copies(piece) + Int(succeeds and piece == trim)
  }

  claim @seams == old @seams
  claim succeeds == (old self).air().reaches(Face { piece: host, side: :right })

  if not @air().reaches(Face { piece: host, side: :right }) { fail Snag.out_of_reach(host) }
  at = @position_of(host)
  @piles[at] = @piles[at].with_trim(trim, host)
}

// Sews through `piece`, and whatever else is under the needle.
pub fn Work.sew(edit self, piece: Piece, place: Place, finish: Finish, bed: Bed = :flat) -> Seam {
  // One seam is added, no earlier one is disturbed, and no cloth moves.
  claim @seams == old @seams + [result] and @piles == old @piles
  claim result.place == place and result.finish == finish
  claim result.layers == (old self).under_needle(piece, place, bed)
  claim if piece.covers(place) { result.has(piece) }
  claim every layer: Layer {
    result.layers.has(layer)
      == ((old self).on_bed(piece, bed).layers.has(layer) and layer.piece.covers(place))
  }

  seam = Seam.through(@on_bed(piece, bed), place, finish)
  @seams.push(seam)
  seam
}

pub spec fn Work.under_needle(self, piece: Piece, place: Place, bed: Bed) -> [Layer] {
  @on_bed(piece, bed).layers.filter(layer => layer.piece.covers(place))
}

// The work as it lies now, but with only its first `count` seams.
pub spec fn Work.with_first_seams(self, count: Int) -> Work {
  Work { piles: @piles, seams: @seams[..count.clamp(0, @seams.size)] }
}
