fn spread_bag() -> Work { Work.new([:halves(:bag_front, :bag_back)]) }

fn folded_bag() -> Work {
  var work = spread_bag()
  work.lay(:bag_front, :bag_back, :right)
  work
}

// Describes the piles, with an arrow for the way that each right side looks.
fn Work.sketch(self) -> Text {
  @piles
    .map(
      pile => pile.layers
        .map(layer => {
          "{layer.piece.title}{if layer.up is :right { "↑" } else { "↓" }}"
        })
        .join(", ")
    )
    .join(" | ")
}

fn Work.last_joined(self) -> List<Piece> { (@seams.last() else panic("there's a seam")).pieces() }

test "a fold brings the chosen sides together" {
  expect spread_bag().sketch() == "front↑ | back↑"
  expect folded_bag().sketch() == "front↓, back↑"

  var work = spread_bag()
  work.lay(:bag_front, :bag_back, :wrong)
  expect work.sketch() == "front↑, back↓"
}

test "the same seam joins one layer before the fold, and two after it" {
  var spread = spread_bag(), folded = folded_bag()
  _ = spread.sew(:bag_front, :sides, :plain)
  _ = folded.sew(:bag_front, :sides, :plain)
  expect spread.last_joined() == [:bag_front]
  expect folded.last_joined() == [:bag_front, :bag_back]
}

test "a flap inside a fold is caught at the top, and missed at the sides" {
  var work = Work.new([:halves(:bag_front, :bag_back), :single(:flap)])
  work.lay(:flap, :bag_back, :right)
  work.lay(:bag_front, :bag_back, :right)
  _ = work.sew(:bag_front, :sides, :plain)
  expect work.last_joined() == [:bag_front, :bag_back]
  _ = work.sew(:bag_front, :top, :plain)
  expect work.last_joined() == [:bag_front, :flap, :bag_back]
}

test "nothing can be laid on a face that's covered" {
  var work = Work.new([:halves(:bag_front, :bag_back), :single(:flap)])
  work.lay(:bag_front, :bag_back, :right)
  expect work.lay(:flap, :bag_back, :right) fails :covered(
    Face { piece: :bag_back, side: :right },
    by: :bag_front,
  )
}

test "a cloth can't be folded twice" {
  var work = folded_bag()
  expect work.lay(:bag_front, :bag_back, :right) fails :already_together(:bag_front, :bag_back)
}

// A sachet that's sewn all round, inside out, apart from its gap.
fn sewn_sachet() -> Work {
  var work = Work.new([:halves(:sachet_front, :sachet_back)])
  work.lay(:sachet_front, :sachet_back, :right)
  _ = work.sew(:sachet_front, :sides, :plain)
  _ = work.sew(:sachet_front, :top, :plain)
  work
}

test "the work is turned through its gap, and can be turned back" {
  var work = sewn_sachet()
  expect work.openings()
    == [Edge { piece: :sachet_front, place: :gap }, Edge { piece: :sachet_back, place: :gap }]
  expect work.turn(:sachet_front).all(edge => edge.place is :gap)
  expect work.sketch() == "back↑, front↓"
  _ = work.turn(:sachet_front)
  expect work == sewn_sachet()
}

test "closing the last gap too early traps the work inside out" {
  var work = sewn_sachet()
  _ = work.sew(:sachet_front, :gap, :turned_in)
  expect work.openings().is_empty()
  expect work.turn(:sachet_front) fails :no_opening
  expect work.add_trim(:pocket, :sachet_front) fails :out_of_reach(:sachet_front)
}

test "a pocket that's sewn too late goes through both walls, and stops the turning" {
  var work = folded_bag()
  work.add_trim(:pocket, :bag_front)
  _ = work.sew(:bag_front, :patch, :turned_in)
  expect work.last_joined() == [:bag_front, :pocket, :bag_back]
  expect work.turn(:bag_front) fails :pinned(:patch)
}

test "a pocket that's sewn in time comes to the outside" {
  var work = spread_bag()
  work.add_trim(:pocket, :bag_front)
  _ = work.sew(:bag_front, :patch, :turned_in)
  expect work.turn(:bag_front) fails :lies_flat(:bag_front)
  work.lay(:bag_front, :bag_back, :right)
  _ = work.turn(:bag_front)
  expect work.sketch() == "back↑, front↓, pocket↓"
}

test "a piece with only a flap on it has nothing to turn" {
  var work = Work.new([:halves(:bag_front, :bag_back), :single(:flap)])
  work.lay(:flap, :bag_back, :right)
  expect work.turn(:bag_back) fails :lies_flat(:bag_back)
}

// An outer that's right side out, in a lining that's inside out.
fn nested_bags() -> Work {
  var work = Work.new([:halves(:outer_front, :outer_back), :halves(:lining_front, :lining_back)])
  work.lay(:outer_front, :outer_back, :right)
  work.lay(:lining_front, :lining_back, :right)
  _ = work.sew(:outer_front, :sides, :plain)
  _ = work.sew(:lining_front, :sides, :plain)
  _ = work.turn(:outer_front)
  work.tuck(:outer_front, :lining_front)
  work
}

test "one bag goes into another front to front, and a flat seam then joins all four walls" {
  var work = nested_bags()
  expect work.sketch() == "lining front↓, outer front↑, outer back↓, lining back↑"
  expect work.sew(:outer_front, :top, :plain).layers.size == 4
}

test "the arm keeps the far wall clear, until the mouth is sewn shut" {
  var work = nested_bags()
  expect work.sew(:outer_front, :top, :plain, :arm).pieces() == [:lining_front, :outer_front]
  expect work.sew(:outer_back, :top, :plain, :arm).pieces() == [:outer_back, :lining_back]
  _ = work.sew(:outer_front, :top, :plain)
  expect work.sew(:outer_front, :top, :plain, :arm).layers.size == 4
}

test "turning draws the lining out, and it rolls over as it's pushed back in" {
  var work = nested_bags()
  for wall in [Piece.outer_front, :outer_back] { _ = work.sew(wall, :top, :plain, :arm) }
  expect work.turn(:lining_front).all(edge => edge.place is :gap)
  expect work.sketch() == "outer front↑, outer back↓ | lining back↑, lining front↓"
  expect work.sew(:lining_front, :gap, :turned_in).pieces() == [:lining_back, :lining_front]
  work.tuck(:lining_front, :outer_front)
  expect work.sketch() == "outer front↑, lining front↓, lining back↑, outer back↓"
  expect work.air().raw_edges.is_empty()
  expect work.openings().all(edge => edge.place is :top)
}

test "a bag needs a fold and an open mouth" {
  var work = Work.new([:halves(:outer_front, :outer_back), :halves(:lining_front, :lining_back)])
  work.lay(:outer_front, :outer_back, :right)
  expect work.tuck(:outer_front, :lining_front) fails :no_mouth(:lining_front)
  work.lay(:lining_front, :lining_back, :right)
  _ = work.sew(:lining_front, :top, :plain)
  expect work.tuck(:outer_front, :lining_front) fails :no_mouth(:lining_front)
}

test "a loose edge is an opening, even inside another seam" {
  var work = Work.new([:halves(:outer_front, :outer_back), :halves(:lining_front, :lining_back)])
  work.lay(:outer_front, :outer_back, :right)
  work.lay(:lining_front, :lining_back, :right)
  _ = work.sew(:lining_front, :sides, :plain)
  work.tuck(:outer_front, :lining_front)
  expect work.openings().has(Edge { piece: :outer_front, place: :sides })
  expect not work.openings().has(Edge { piece: :lining_front, place: :sides })
}

test "bags that are joined mouth to mouth can't be turned one at a time" {
  var work = nested_bags()
  for wall in [Piece.outer_front, :outer_back] { _ = work.sew(wall, :top, :plain, :arm) }
  _ = work.turn(:lining_front)
  expect work.turn(:outer_front) fails :spread_out(:outer_front)
}
