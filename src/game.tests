import ./catalog { apron, laundry_bag, projects, sachet, shoe_bag, tote, waistcoat }
import ./pile { Layer }
import ./seam { Seam }
import /test/steps { after_swaps, dealt, game_after, named, put_last, working_titles }

// A sachet that's been dealt in this order.
fn sachet_in(titles: [Text]) -> Game {
  require titles.sorted() == working_titles(sachet).sorted()

  Game { project: sachet, order: named(sachet, titles), start: Work.new(sachet.cloths) }
}

// Where the first instruction with this title is in the order.
fn Game.position_of(self, title: Str) -> Size {
  @order.find_where(instruction => instruction.title == title) else panic("it's in the order")
}

fn Game.step_to_end(edit self) -> Snag? {
  while not @is_finished() {
    if @step() is some(snag) { return snag }
  }

  none
}

test "the game is won only once the last instruction is followed" {
  var game = sachet_in([
    "Fold, right sides in",
    "Sew the top, leaving a gap",
    "Sew the sides",
    "Turn the sachet",
    "Close the gap",
  ])
  for _ in 0..5 { expect not game.is_won() and game.step() is none }
  expect game.is_won() and game.hint() is none
}

test "a trapped sachet stops at the turning, and rewinding frees it" {
  var game = sachet_in(put_last(sachet, "Turn the sachet"))
  expect game.step_to_end() == :no_opening and game.done() == 4
  game.move(game.position_of("Turn the sachet"), game.position_of("Close the gap"))
  expect game.done() == 3 and not game.work().openings().is_empty()
  expect game.step_to_end() is none and game.is_won()
}

test "a hint keeps a good start, even one that isn't the working order's" {
  var game = sachet_in([
    "Fold, right sides in",
    "Sew the top, leaving a gap",
    "Close the gap",
    "Turn the sachet",
    "Sew the sides",
  ])
  _ = game.step_to_end()
  expect game.hint() == Hint { kept: 2, next: game.position_of("Sew the sides") }
}

// Every order of `left` that can be followed after `start`, and wins. This takes no short cuts.
fn plain_winners(
  project: Project,
  start: [Instruction],
  left: [Instruction],
) -> List<List<Instruction>> {
  if project.work_after(start) is none { return [] }
  if left.is_empty() {
    return if project.is_won_by(start) { [start] } else { [] }
  }

  var winners = List<List<Instruction>>()
  for at in 0..left.size {
    winners.append(plain_winners(project, start + left[at..=at], left[..at] + left[at + 1..]))
  }

  winners
}

// How many steps a hint should keep, and what it should name. The winners are in the order that
// they were found, so the first with some start has the earliest instruction after it.
fn plain_hint(winners: [List<Instruction>], start: [Instruction]) -> (Int, Instruction)? {
  for kept in reverse 0..=start.size {
    winner = winners.first_where(order => order[..kept] == start[..kept]) else continue
    return (kept, try winner.get(kept))
  }

  panic("some order wins")
}

fn check_hints_from(game: Game, winners: [List<Instruction>]) {
  start = game.order[..game.done()]
  expect (start, game.hint().map(hint => (Int(hint.kept), game.order[hint.next])))
    == (start, plain_hint(winners, start))
  for at in game.done()..game.order.size {
    var next = copy game
    next.move(at, game.done())
    if next.step() is none { check_hints_from(next, winners) }
  }
}

test "the hint is right after every start of a sachet or a laundry bag, however wrong" {
  set_time_limit(120s)
  project = each(sachet, laundry_bag)
  check_hints_from(dealt(project, 1), plain_winners(project, [], project.working_order))
}

type Move = step | rewind(u8) | move(u8, u8) | unpick_only(u8)

test "after any moves, the work is what a fresh start gives, and hints lead to a win" (
  which: u8,
  seed: u64,
  moves: List<Move>,
) {
  project = projects[Int(which) % projects.size]
  count = project.working_order.size
  var game = dealt(project, seed)
  expect not project.is_won_by(game.order)
  for move in moves {
    match move {
      :step => if not game.is_finished() { _ = game.step() }
      :rewind(to) => game.rewind(Int(to) % count)
      :move(from, to) => game.move(Int(from) % count, Int(to) % count)
      :unpick_only(at) => if game.is_sewn(Int(at) % count) { _ = game.unpick_only(Int(at) % count) }
    }

    expect project.work_after(game.order[..game.done()]) == game.work()
  }

  for round in 0..count {
    hint = game.hint() else break

    // The master never goes back on his own advice.
    expect round == 0 or hint.kept == game.done()
    game.rewind(hint.kept)
    game.move(hint.next, hint.kept)
    expect game.step() is none
  }

  expect game.is_won()
}

test "a fresh deal is never solved, and never the order that it replaces" {
  var rng = random.new(5), game = dealt(sachet, 5)
  for _ in 0..1000 {
    fresh = game.dealt_afresh(edit rng)
    expect fresh.order != game.order and not fresh.project.is_won_by(fresh.order)
    game = fresh
  }
}

test "a strap that's unpicked comes out of the later seam that caught it" {
  var game = game_after(apron, working_titles(apron))
  expect game.unpick_only(game.position_of("Stitch on the neck strap"))
  expect game.work().seams.filter(seam => seam.place is :top).map(seam => seam.pieces())
    == [[:apron_lining, :apron]]
  expect not game.work().piles.any(pile => pile.has(:strap))
}

test "either line of a French seam can be unpicked, and the other stays" {
  var game = game_after(laundry_bag, working_titles(laundry_bag))
  (first, second) = (2, 4)  // Both of these steps are "Sew the sides".
  (at, other) = each((first, second), (second, first))
  :sewn(stays) = copy game.stages[other].effect else panic("it sews")
  expect game.unpick_only(at)
  expect game.work().seams.filter(seam => seam.place is :sides) == stays
}

test "a seam that later steps depend on isn't unpicked alone" {
  (project, seam, titles): (Project, Str, List<Text>) = each(
    // Without its sides, there would have been nothing to turn.
    (waistcoat, "Sew the sides", ["Lay the fronts on the back", "Sew the sides", "Turn the back"]),
    // The lining rolled in, since the mouth was sewn.
    (shoe_bag, "Sew round the mouth", working_titles(shoe_bag)),
    // The handle shut the mouth, so the free arm couldn't spare the far wall.
    (
      tote,
      "Stitch on the back handle",
      ["Fold the outer", "Stitch on the back handle", "Close the gap"],
    ),
  )
  before = game_after(project, titles)
  var game = copy before
  expect not game.unpick_only(game.position_of(seam)) and game == before
}

// Takes the seam ripper to the finished work, as a sewer would: the step's stitches come out, and
// its trim comes off. It goes by what each step says that it sewed.
fn plain_unpicking(game: Game, at: Int) -> (List<List<Layer>>, List<Seam>) {
  var piles = game.work().piles.map(pile => copy pile.layers), seams = copy game.start.seams
  for step, stage in game.stages {
    if step != at and stage.effect is :sewn(sewn) { seams.extend(sewn) }
  }

  if game.order[at].action is :sew(stitching) and stitching.trim is some(trim) {
    for edit layers in piles { layers.retain(layer => layer.piece != trim) }
    for edit seam in seams { seam.layers.retain(layer => layer.piece != trim) }
  }

  (piles, seams)
}

fn check_unpicking(before: Game, at: Int) {
  (order, done) = (before.order, before.done())
  others = order[..at] + order[at + 1..done]
  followed = before.project.work_after(others)
  can_come_out = followed is some(work)
    and (work.piles.map(pile => copy pile.layers), work.seams) == plain_unpicking(before, at)

  var game = copy before
  expect game.unpick_only(at) == can_come_out
  if can_come_out {
    expect game.order == others + order[at..=at] + order[done..] and game.done() == done - 1
    expect game.work() == followed
    expect game.unpicked == before.unpicked + 1 and game.hints == before.hints
  } else {
    // Nothing depends on a seam of these three projects, or on the last step.
    expect not [sachet, apron, laundry_bag].has(game.project) and at < done - 1
    expect game == before
  }
}

test "in any order, a seam comes out alone just when the other steps make the rest as it is" {
  set_time_limit(120s)
  project = projects[each(0..projects.size)]
  var rng = random.new(7)
  for round in 0..100 {
    order = after_swaps(project, round % 15, edit rng)
    var game = Game { project, order, start: Work.new(project.cloths) }
    while not game.is_finished() and game.step() is none {
      for at in 0..order.size {
        expect game.is_sewn(at) == (at < game.done() and order[at].action is :sew(_))
        if game.is_sewn(at) { check_unpicking(game, at) }
      }
    }
  }
}
