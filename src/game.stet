// One attempt at a project: the player's order, and how far along it the work has got.
import random
import ./instruction { Effect, Instruction }
import ./marks { Flaws }
import ./pieces { Piece }
import ./pile { Pile }
import ./project { Project }
import ./solver { Solver }
import ./work { Snag, Work }

// An instruction that has been followed.
pub type Stage {
  pub readonly instruction: Instruction,
  pub readonly before: Work,
  pub readonly after: Work,
  pub readonly effect: Effect,
}
  claim @instruction.follow(@before) == :done(@after, @effect)
  claim (@effect is :sewn(_)) == (@instruction.action is :sew(_))
  claim if @effect is :sewn(sewn) {
    @after.seams == @before.seams + sewn
  } else {
    @after.seams == @before.seams
  }

pub type Game {
  pub readonly project: Project,
  pub readonly order: List<Instruction>,
  start: Work,
  pub readonly stages: List<Stage> = [],
  // These aren't part of the work, so rewinding never lowers them.
  pub readonly hints: Size = 0,
  pub readonly unpicked: Size = 0,
}
  // No instruction is lost or doubled.
  claim is_permutation(@order, @project.working_order)
  claim @stages.size <= @order.size
  // The work is always just what comes of following the order as it now stands.
  claim @start == Work.new(@project.cloths)
  claim every at, stage in @stages {
    stage.instruction == @order[at]
      and stage.before == if at == 0 { @start } else { @stages[at - 1].after }
  }
  // No piece of cloth is lost or doubled.
  claim every piece: Piece { @start.copies(piece) == @project.copies_after([], piece) }
  claim every at, stage in @stages {
    every piece: Piece {
      stage.after.copies(piece) == @project.copies_after(@order[..at + 1], piece)
    }
  }
  // Whatever takes steps back counts just those that sewed, and nothing lowers a count.
  claim every method {
    @unpicked == old @unpicked + max(count_sewn(old @stages) - count_sewn(@stages), 0)
      and @hints >= old @hints
  }

spec fn count_sewn(stages: [Stage]) -> Int { stages.count(stage => stage.effect is :sewn(_)) }

proof fn sew_as_often(stages: [Stage], others: [Stage]) {
  require stages.size == others.size
  require every at, stage in stages { stage.instruction == others[at].instruction }

  claim count_sewn(stages) == count_sewn(others)

  if not stages.is_empty() {
    sew_as_often(stages[..stages.size - 1], others[..others.size - 1])
  }
}

// Shuffles the instructions until they no longer win.
pub fn Game.deal(take project: Project, edit rng: random.Rng) -> Game {
  claim result.project == project and result.stages.is_empty()
  claim result.hints == 0 and result.unpicked == 0
  claim not project.is_won_by(result.order) and not result.has_passed()

  var order = copy project.working_order
  loop {
    rng.shuffle(edit order)
    if not project.is_won_by(order) {
      return Game { project, order, start: Work.new(project.cloths) }
    }
  }
}

// A new attempt at the same project, in another order.
pub fn Game.dealt_afresh(self, edit rng: random.Rng) -> Game {
  claim result.project == @project and result.order != @order and result.stages.is_empty()
  claim result.hints == 0 and result.unpicked == 0
  claim not @project.is_won_by(result.order) and not result.has_passed()

  loop {
    fresh = Game.deal(@project, edit rng)
    if fresh.order != @order { return fresh }
  }
}

// Follows the first `done` instructions again. Returns none if they can't be followed.
pub fn Game.resume(
  project: Project,
  order: [Instruction],
  done: Size,
  hints: Size,
  unpicked: Size,
) -> Game? {
  proved require is_permutation(order, project.working_order)

  claim if result is some(game) { game.is_at(project, order, done, hints, unpicked) }

  // Any game that was left so comes back, with all of its work.
  claim every left: Game {
    if left.is_at(project, order, done, hints, unpicked) { result == left }
  }

  if done > order.size { return none }
  var game = Game { project, order, start: Work.new(project.cloths), hints, unpicked }
  while game.done() < done {
    invariant every left: Game {
      if left.is_at(project, order, done, hints, unpicked) {
        game.stages == left.stages[..game.stages.size]
      }
    }

    if game.step() is not none { return none }
  }

  game
}

spec fn Game.is_at(
  self,
  project: Project,
  order: [Instruction],
  done: Int,
  hints: Int,
  unpicked: Int,
) -> Bool {
  @project == project
    and @order == order
    and @stages.size == done
    and @hints == hints
    and @unpicked == unpicked
}

pub fn Game.done(self) -> Size { @stages.size }

pub fn Game.work(self) -> Work {
  claim result
    == if @stages.is_empty() { Work.new(@project.cloths) } else { @stages[@stages.size - 1].after }
  claim every piece: Piece {
    result.copies(piece) == @project.copies_after(@order[..@stages.size], piece)
  }

  // Whatever the order, no piece is there more often than the project calls for. At the end,
  // they're all there.
  claim every piece: Piece {
    wanted = @project.copies_after(@project.working_order, piece)
    result.copies(piece) <= wanted and (result.copies(piece) == wanted or not @is_finished())
  }

  if @stages.last() is some(stage) { stage.after } else { @start }
}

// The pile that the last instruction dealt with, or the first on the table.
pub fn Game.pile_in_hand(self) -> Pile {
  stage = @stages.last() else return @start.piles[0]
  stage.after.pile_of(stage.instruction.action.piece())
}

pub fn Game.is_finished(self) -> Bool { @done() == @order.size }

pub fn Game.is_won(self) -> Bool {
  claim result == @has_passed()

  @is_finished() and @project.faults(@work()).is_empty()
}

// Every instruction has been followed, and the pattern accepts what they made.
pub spec fn Game.has_passed(self) -> Bool {
  @stages.size == @order.size
    and @project.accepts(if @stages.is_empty() { @start } else { @stages[@stages.size - 1].after })
}

// What costs this attempt stars, if it's won.
pub fn Game.flaws(self) -> Flaws {
  claim result.stars() == Int(@hints == 0) + Int(@unpicked == 0) + Int(@project.is_ready(@work()))

  Flaws {
    took_hint: @hints > 0,
    unpicked_seam: @unpicked > 0,
    is_unready: not @project.is_ready(@work()),
  }
}

// Follows the next instruction, or returns what stops it.
pub fn Game.step(edit self) -> Snag? {
  require not @is_finished()

  claim @order == old @order
  claim @stages.size == (old @stages).size + if result is none { 1 } else { 0 }
  claim @stages[..(old @stages).size] == old @stages

  // It's stopped only by what stops that instruction.
  claim match @order[(old @stages).size].follow((old self).work()) {
    :stuck(snag) => result == snag
    :done(_, _) => result is none
  }

  instruction = @order[@done()]
  before = @work()
  match instruction.follow(before) {
    :stuck(snag) => return snag
    :done(after, effect) => @stages.push(Stage { instruction, before, after, effect })
  }

  none
}

// Unpicks the work until no more than `count` instructions are done.
pub fn Game.rewind(edit self, count: Size) {
  claim @order == old @order
  claim @stages == (old @stages)[..min(count, (old @stages).size)]
  claim if @has_passed() { (old self).has_passed() }

  if count >= @done() { return }
  @unpicked += @stages[count..].count(stage => stage.effect is :sewn(_))
  @stages.truncate(count)
}

// Moves an instruction, after unpicking whatever was done from the earlier position on.
pub fn Game.move(edit self, from: Size, to: Size) {
  require from < @order.size and to < @order.size

  // The others keep their order, and nothing before the earlier position is unpicked.
  claim @order[to] == (old @order)[from] and @order.without(to) == (old @order).without(from)
  claim @stages == if from == to { old @stages } else { (old @stages).first_items(min(from, to)) }
  claim if @has_passed() { (old self).has_passed() }

  if from == to { return }
  @rewind(min(from, to))
  instruction = @order.remove(from)
  @order.insert(to, instruction)
}

// Whether the instruction at this position is done, and sews.
pub fn Game.is_sewn(self, at: Size) -> Bool {
  claim result == (at < @stages.size and @order[at].action is :sew(_))

  at < @done() and @stages[at].effect is :sewn(_)
}

// Takes out the stitches of just this instruction, and makes it the next. The work has to follow
// from the order, so this returns false if the other steps wouldn't make the rest of it as it is.
pub fn Game.unpick_only(edit self, at: Size) -> Bool {
  require @is_sewn(at)

  claim if result { @is_unpicked(old self, at) } else { self == old self }

  // It's refused only if no game could be as that asks.
  claim every wanted: Game {
    if wanted.is_unpicked(old self, at) { result }
  }

  kept = @done() - 1
  var order = copy @order
  instruction = order.remove(at)
  order.insert(kept, instruction)
  again = Game.resume(@project, order, kept, @hints, @unpicked + 1) else return false
  if again.work() != @work_without(at) { return false }
  proof sew_as_often(again.stages, @stages.without(at))
  self = again
  true
}

// Whether this is `before` with just the step at `at` unpicked and counted. That one is next, and
// the others keep their order.
pub spec fn Game.is_unpicked(self, before: Game, at: Size) -> Bool {
  @project == before.project
    and at < before.stages.size
    and @stages.size == before.stages.size - 1
    and @order[@stages.size] == before.order[at]
    and @order.without(@stages.size) == before.order.without(at)
    and @hints == before.hints
    and @unpicked == before.unpicked + 1
    and @work() == before.work_without(at)
}

// The work as it lies now, less the seams and the trim of the step at this position.
fn Game.work_without(self, at: Size) -> Work {
  claim if @stages[at].effect is :sewn(sewn) {
    first = @stages[at].before.seams.size
    @work().seams[first..first + sewn.size] == sewn
      and result == @work().unpicked(first, first + sewn.size, @order[at].action.trim())
  }

  stage = @stages[at]
  proof seams_stay(self, at, @stages.size - 1)
  @work().unpicked(stage.before.seams.size, stage.after.seams.size, stage.instruction.action.trim())
}

proof fn seams_stay(game: Game, at: Int, later: Int) {
  require 0 <= at <= later < game.stages.size

  spec sewn = game.stages[at].after.seams
  claim game.stages[later].after.seams.first_items(sewn.size) == sewn

  if at < later { seams_stay(game, at, later - 1) }
}

pub fn Game.count_hint(edit self) { @hints += 1 }

// The first `kept` instructions can stay as they are, and the one at `next` can follow them.
pub data Hint { kept: Size, next: Size }

// Keeps as much of what's done as can still win. Of the instructions that can follow that, it picks
// the earliest in the project's working order. Returns none if the work is already won.
pub fn Game.hint(self) -> Hint? {
  claim (result is none) == @has_passed()
  claim if result is some(hint) { @can_win_by(hint) }

  if @is_won() { return none }
  var solver = Solver.new(@project)
  for kept in reverse 0..min(@done() + 1, @order.size) {
    if solver.ending(@work_at(kept), @working_order_after(kept)) is some(rest) {
      offset = @order[kept..].find(rest[0]) else panic("the rest are those that aren't kept")
      return Hint { kept, next: kept + offset }
    }
  }

  panic("the working order wins")
}

// Some order of the instructions that aren't kept begins with the hinted one, and wins.
pub spec fn Game.can_win_by(self, hint: Hint) -> Bool {
  hint.kept <= @stages.size and hint.kept <= hint.next < @order.size and any ending: [Instruction] {
    is_permutation(@order[..hint.kept] + ending, @order)
      and ending.first() == @order[hint.next]
      and @project.is_won_from(@work_at(hint.kept), ending)
  }
}

// The work as it was after this many steps.
fn Game.work_at(self, count: Size) -> Work {
  if count == 0 { @start } else { @stages[count - 1].after }
}

fn Game.working_order_after(self, kept: Size) -> List<Instruction> {
  claim is_permutation(@order[..kept] + result, @project.working_order)

  var rest = copy @project.working_order
  for instruction in @order[..kept] {
    _ = rest.remove(rest.find(instruction) else panic("no instruction is doubled"))
  }

  rest
}
