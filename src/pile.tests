const front = Layer { piece: :outer_front, up: :wrong }
const back = Layer { piece: :outer_back, up: :right }

// A bag that's folded with its right sides together.
const folded = Pile { layers: [front, back] }

fn pieces_of(pile: Pile) -> List<Piece> { pile.layers.map(layer => layer.piece) }

test "flipping twice changes nothing" (pile: Pile) { expect pile.flipped().flipped() == pile }

test "turning brings the faces at the cut to the outside" {
  turned = folded.turned_at(1)
  expect turned.layers[0].upper() == Face { piece: :outer_back, side: :right }
  expect turned.layers[1].lower() == Face { piece: :outer_front, side: :right }
}

test "a pile is flipped only if the face looks down" {
  expect folded.facing_up(back.upper()) == folded
  expect pieces_of(folded.facing_up(back.lower())) == [:outer_back, :outer_front]
}

test "trims stay on their own pieces when the pile is turned" {
  pile = folded.with_trim(:front_handle, :outer_front).with_trim(:back_handle, :outer_back)
  expect pieces_of(pile) == [:outer_front, :front_handle, :back_handle, :outer_back]
  expect pile.cut_beside(front.lower()) == 2 and pile.cut_beside(back.upper()) == 2
  expect pieces_of(pile.turned_at(2)) == [:back_handle, :outer_back, :outer_front, :front_handle]
}

test "a wrong side on the outside has no trims to pass" {
  expect folded.is_outside(folded.cut_beside(front.upper()))
  expect folded.is_outside(folded.cut_beside(back.lower()))
}
