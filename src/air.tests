import ./pieces { Piece }
import ./pile { Layer }

const front = Layer { piece: :sachet_front, up: :wrong }
const back = Layer { piece: :sachet_back, up: :right }
const inside_out = Pile { layers: [front, back] }
const right_side_out = inside_out.turned_at(1)

const crease = Seam.crease(:sachet_front, :sachet_back)
const sides = Seam.through(inside_out, :sides, :plain)
const top = Seam.through(inside_out, :top, :plain)

fn raw_places(pile: Pile, seams: [Seam]) -> List<Place> {
  raw = Air.around([pile], seams).raw_edges
  Place.all.filter(place => raw.any(edge => edge.place == place))
}

test "the inside can be reached until the last gap is closed" {
  expect Air.around([inside_out], [crease, sides, top]).reaches(front.lower())
  closed = Air.around([inside_out], [crease, sides, top, Seam.through(inside_out, :gap, :plain)])
  expect closed.reaches(front.upper()) and not closed.reaches(front.lower())
}

test "raw edges show from inside out, and through a gap" {
  expect raw_places(inside_out, [crease, sides, top]) == [:top, :sides, :gap]
  expect raw_places(right_side_out, [crease, sides, top]) == [:top, :sides, :gap]
}

test "closing the gap hides them only if the work has been turned" {
  expect raw_places(right_side_out, [
    crease,
    sides,
    top,
    Seam.through(right_side_out, :gap, :turned_in),
  ]) == []
  expect raw_places(inside_out, [crease, sides, top, Seam.through(inside_out, :gap, :turned_in)])
    == [:top, :sides]
}

test "a second seam shuts in the first only from the other side" {
  expect not raw_places(right_side_out, [
    crease,
    sides,
    Seam.through(right_side_out, :sides, :plain),
  ]).has(:sides)
  expect raw_places(inside_out, [crease, sides, sides]).has(:sides)
}

test "an edge that's already in a seam can't be turned in" {
  expect raw_places(inside_out, [crease, top, Seam.through(inside_out, :top, :turned_in)]).has(:top)
}

test "a large piece that's caught between two small ones still shows its own raw edges" {
  layers =
    [Piece.coat_fronts, :coat_back, :coat_front_lining].map(piece => Layer { piece, up: :right })
  pile = Pile { layers }
  seams = [Place.top, :sides, :curve].map(place => Seam.through(pile, place, :plain))
  expect raw_places(pile, seams).has(:base)
}
