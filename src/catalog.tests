import ./project { Faults }
import /test/starts { sachet_folded_late, sachet_turned_early, tote_lining_outermost }
import /test/steps { as_far_as, named, put_last, working_titles }

fn Project.wins_after(self, titles: [Text]) -> Bool { @is_won_by(named(self, titles)) }

fn Project.faults_after(self, titles: [Text]) -> Faults {
  @faults(@work_after(named(self, titles)) else panic("each step can be followed"))
}

fn orders_of(titles: [Text]) -> List<List<Text>> {
  if titles.is_empty() { return [[]] }
  var orders = List<List<Text>>()
  for shorter in orders_of(titles[1..]) {
    for at in 0..titles.size { orders.push(shorter[..at] + titles[..1] + shorter[at..]) }
  }

  orders
}

// Whether everything in `earlier` comes before everything in `later`.
fn precedes(order: [Text], earlier: [Text], later: [Text]) -> Bool {
  earlier.all(
    a => later.all(b => (order.find(a) else panic("a step")) < (order.find(b) else panic("a step")))
  )
}

test "every project's working order wins" {
  project = projects[each(0..projects.size)]
  expect project.is_won_by(project.working_order)
}

// The proofs keep each piece as many times as its project calls for, so that has to be once.
test "every project calls for each of its pieces just once" {
  project = projects[each(0..projects.size)]
  var called_for = List<Piece>()
  for cloth in project.cloths {
    match cloth {
      :single(piece) => called_for.push(piece)
      :halves(front, back) => {
        expect not front.is_trim() and not back.is_trim()
        called_for.extend([front, back])
      }
    }
  }

  for instruction in project.working_order {
    if instruction.action is :sew(stitching) and stitching.trim is some(trim) {
      called_for.push(trim)
    }
  }

  for piece in Piece.all {
    is_in_pattern = project.joins.any(join => join.pieces.has(piece))
    expect (piece, called_for.count(other => other == piece)) == (piece, Int(is_in_pattern))
  }
}

// The game has no rules about what comes before what. These two tests state such rules, as a sewer
// would, and check that they're just what falls out of the layers and seams.
test "a sachet is folded, sewn, turned and closed, with its two seams in either order" {
  (fold, sides, top) = ("Fold, right sides in", "Sew the sides", "Sew the top, leaving a gap")
  (turning, gap) = ("Turn the sachet", "Close the gap")
  winners = orders_of(working_titles(sachet)).filter(order => sachet.wins_after(order))
  expect winners.sorted() == [[fold, sides, top, turning, gap], [fold, top, sides, turning, gap]]
}

test "an apron gets its pocket before its lining, and the rest before it's turned" {
  set_time_limit(120s)
  (pocket, strap, ties) = ("Sew on the pocket", "Stitch on the neck strap", "Stitch on the ties")
  (lining, top_and_sides) = ("Lay lining on the apron", "Sew the top and sides")
  (base, turning, gap) = ("Sew base, leaving a gap", "Turn the apron", "Close the gap")
  for order in orders_of(working_titles(apron)) {
    // If the lining is already on, the stitches that hold the strap and ties make the top and side
    // seams too, and the instruction for those is only topstitching.
    has_top_and_sides = precedes(order, [lining], [top_and_sides])
        and precedes(order, [top_and_sides], [turning])
      or precedes(order, [lining], [strap, ties])
    is_sound = has_top_and_sides
      and precedes(order, [pocket], [lining])
      and precedes(order, [lining], [base])
      and precedes(order, [strap, ties, base], [turning])
      and precedes(order, [turning], [gap])
    expect (order, apron.wins_after(order)) == (order, is_sound)
  }
}

test "a late pocket is a stray seam, though every join is made" {
  faults = apron.faults_after(put_last(apron, "Sew on the pocket"))
  expect faults.missing.is_empty() and faults.raw_edges.is_empty()
  expect faults.stray.map(seam => seam.pieces()) == [[:pocket, :apron, :apron_lining]]
}

test "a seam that's sewn after the turning leaves its raw edges out" {
  faults = sachet.faults_after(sachet_turned_early)
  expect faults.missing.is_empty() and faults.stray.is_empty()
  expect faults.raw_edges.map(edge => edge.place) == [:top, :top]
}

test "a seam that's sewn before the fold joins nothing" {
  expect sachet.faults_after(sachet_folded_late).missing.map(join => join.place) == [:sides]
}

test "French seams need a turning between the two rows of stitches" {
  (pocket, fold, hem) = ("Sew on the pocket", "Fold, wrong sides in", "Hem round the mouth")
  (sides, turning) = ("Sew the sides", "Turn the bag")
  faults = laundry_bag.faults_after([pocket, fold, sides, sides, turning, turning, hem])
  expect not faults.raw_edges.is_empty()
  expect laundry_bag.wins_after([pocket, hem, fold, sides, turning, sides, turning])
}

test "a waistcoat's curves can't be sewn once the back is on" {
  faults = waistcoat.faults_after(put_last(waistcoat, "Sew the fronts' curves"))
  expect faults.stray.map(seam => seam.place) == [:curve]
}

test "a shoe bag's gap must be closed while the lining is out" {
  faults = shoe_bag.faults_after(put_last(shoe_bag, "Close the gap"))
  expect faults.stray.map(seam => seam.layers.size) == [4]

  closed_early = as_far_as(shoe_bag, "Sew round the mouth")
    + ["Close the gap", "Turn the lining", "Put lining inside outer"]
  expect shoe_bag.work_after(named(shoe_bag, closed_early)) is none
}

test "a tote can also be made with the lining inside the outer, and ends up reversed" {
  expect tote.wins_after(tote_lining_outermost)
}

test "a satchel's flap stays with the outer when the lining is drawn out" {
  order = named(satchel, [
    "Sew a pocket on the lining",
    "Lay lining on the flap",
    "Sew the flap's curve",
    "Turn the flap",
    "Lay the flap on the back",
    "Stitch strap on the back",
    "Fold the outer",
    "Fold the lining",
    "Sew lining, leaving a gap",
    "Put lining inside outer",
    "Turn the outer",
  ])
  work = satchel.work_after(order) else panic("it can be followed")
  expect work.pile_of(:outer_back).has(:flap) and not work.pile_of(:outer_back).has(:lining_back)
}
