import ./project { Faults }

// The instructions at these positions of the working order.
fn Project.picked(self, positions: [Int]) -> List<Instruction> {
  positions.map(at => @working_order[at])
}

fn Project.faults_after(self, positions: [Int]) -> Faults {
  @faults(@work_after(@picked(positions)) else panic("each step can be followed"))
}

fn orders_of(count: Int) -> List<List<Int>> {
  if count == 0 { return [[]] }
  var orders = List<List<Int>>()
  for shorter in orders_of(count - 1) {
    for at in 0..count { orders.push(shorter[..at] + [count - 1] + shorter[at..]) }
  }

  orders
}

// Whether everything in `earlier` comes before everything in `later`.
fn precedes(order: [Int], earlier: [Int], later: [Int]) -> Bool {
  earlier.all(
    a => later.all(b => (order.find(a) else panic("a step")) < (order.find(b) else panic("a step")))
  )
}

test "every project's working order wins" {
  project = projects[each(0..projects.size)]
  expect project.is_won_by(project.working_order)
}

// The proofs keep each piece as many times as its project calls for, so that has to be once.
test "every project calls for each of its pieces just once" {
  project = projects[each(0..projects.size)]
  var called_for = List<Piece>()
  for cloth in project.cloths {
    match cloth {
      :single(piece) => called_for.push(piece)
      :halves(front, back) => {
        expect not front.is_trim() and not back.is_trim()
        called_for.extend([front, back])
      }
    }
  }

  for instruction in project.working_order {
    if instruction.action is :sew(stitching) and stitching.trim is some(trim) {
      called_for.push(trim)
    }
  }

  for piece in Piece.all {
    is_in_pattern = project.joins.any(join => join.pieces.has(piece))
    expect (piece, called_for.count(other => other == piece)) == (piece, Int(is_in_pattern))
  }
}

// The game has no rules about what comes before what. These two tests state such rules, as a sewer
// would, and check that they're just what falls out of the layers and seams.
test "a sachet is folded, sewn, turned and closed, with its two seams in either order" {
  project = sachet()
  winners = orders_of(5).filter(order => project.is_won_by(project.picked(order)))
  expect winners.sorted() == [[0, 1, 2, 3, 4], [0, 2, 1, 3, 4]]
}

test "an apron gets its pocket before its lining, and the rest before it's turned" {
  set_time_limit(120s)
  project = apron()
  for order in orders_of(8) {
    // If the lining is already on, the stitches that hold the strap and ties make the top and side
    // seams too, and the instruction for those is only topstitching.
    has_top_and_sides =
      precedes(order, [3], [4]) and precedes(order, [4], [6]) or precedes(order, [3], [1, 2])
    is_sound = has_top_and_sides
      and precedes(order, [0], [3])
      and precedes(order, [3], [5])
      and precedes(order, [1, 2, 5], [6])
      and precedes(order, [6], [7])
    expect (order, project.is_won_by(project.picked(order))) == (order, is_sound)
  }
}

test "a late pocket is a stray seam, though every join is made" {
  faults = apron().faults_after([1, 2, 3, 4, 5, 6, 7, 0])
  expect faults.missing.is_empty() and faults.raw_edges.is_empty()
  expect faults.stray.map(seam => seam.pieces()) == [[:pocket, :apron, :apron_lining]]
}

test "a seam that's sewn after the turning leaves its raw edges out" {
  faults = sachet().faults_after([0, 1, 3, 2, 4])
  expect faults.missing.is_empty() and faults.stray.is_empty()
  expect faults.raw_edges.map(edge => edge.place) == [:top, :top]
}

test "a seam that's sewn before the fold joins nothing" {
  expect sachet().faults_after([1, 0, 2, 3, 4]).missing.map(join => join.place) == [:sides]
}

test "French seams need a turning between the two rows of stitches" {
  project = laundry_bag()
  expect not project.faults_after([0, 1, 2, 4, 3, 5, 6]).raw_edges.is_empty()
  expect project.is_won_by(project.picked([0, 6, 1, 2, 3, 4, 5]))
}

test "a waistcoat's curves can't be sewn once the back is on" {
  project = waistcoat()
  expect project.faults_after([0, 1, 3, 4, 5, 6, 7, 8, 9, 10, 2]).stray.map(seam => seam.place)
    == [:curve]
}

test "a shoe bag's gap must be closed while the lining is out" {
  project = shoe_bag()
  expect project.faults_after([0, 1, 2, 3, 4, 5, 6, 7, 8, 10, 9]).stray
      .map(seam => seam.layers.size)
    == [4]
  expect project.work_after(project.picked([0, 1, 2, 3, 4, 5, 6, 7, 9, 8, 10])) is none
}

test "a tote can also be made with the lining inside the outer, and ends up reversed" {
  project = tote()
  expect project.is_won_by(project.picked([0, 1, 2, 3, 4, 6, 7, 10, 11, 9, 5, 8, 12]))
}

test "a satchel's flap stays with the outer when the lining is drawn out" {
  project = satchel()
  work = project.work_after(project.picked([0, 2, 3, 4, 5, 1, 6, 9, 10, 15, 8]))
    else panic("it can be followed")
  expect work.pile_of(:outer_back).has(:flap) and not work.pile_of(:outer_back).has(:lining_back)
}
