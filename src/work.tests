fn spread_bag() -> Work { Work.new([:halves(:bag_front, :bag_back)]) }

fn folded_bag() -> Work {
  var work = spread_bag()
  work.lay(:bag_front, :bag_back, :right)
  work
}

// Describes the piles, with an arrow for the way that each right side looks.
fn Work.sketch(self) -> Text {
  @piles
    .map(
      pile => pile.layers
        .map(layer => {
          "{layer.piece.title}{if layer.up is :right { "↑" } else { "↓" }}"
        })
        .join(", ")
    )
    .join(" | ")
}

fn Work.last_joined(self) -> List<Piece> { (@seams.last() else panic("there's a seam")).pieces() }

test "a fold brings the chosen sides together" {
  expect spread_bag().sketch() == "front↑ | back↑"
  expect folded_bag().sketch() == "front↓, back↑"

  var work = spread_bag()
  work.lay(:bag_front, :bag_back, :wrong)
  expect work.sketch() == "front↑, back↓"
}

test "the same seam joins one layer before the fold, and two after it" {
  var spread = spread_bag(), folded = folded_bag()
  spread.sew(:bag_front, :sides, :plain)
  folded.sew(:bag_front, :sides, :plain)
  expect spread.last_joined() == [:bag_front]
  expect folded.last_joined() == [:bag_front, :bag_back]
}

test "a flap inside a fold is caught at the top, and missed at the sides" {
  var work = Work.new([:halves(:bag_front, :bag_back), :single(:flap)])
  work.lay(:flap, :bag_back, :right)
  work.lay(:bag_front, :bag_back, :right)
  work.sew(:bag_front, :sides, :plain)
  expect work.last_joined() == [:bag_front, :bag_back]
  work.sew(:bag_front, :top, :plain)
  expect work.last_joined() == [:bag_front, :flap, :bag_back]
}

test "nothing can be laid on a face that's covered" {
  var work = Work.new([:halves(:bag_front, :bag_back), :single(:flap)])
  work.lay(:bag_front, :bag_back, :right)
  expect work.lay(:flap, :bag_back, :right) fails :covered(
    Face { piece: :bag_back, side: :right },
    by: :bag_front,
  )
}

test "a cloth can't be folded twice" {
  var work = folded_bag()
  expect work.lay(:bag_front, :bag_back, :right) fails :already_together(:bag_front, :bag_back)
}
