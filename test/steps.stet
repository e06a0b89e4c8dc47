// Ways to pick a project's instructions and follow them, for the tests and the scripts to share.
import random
import /src/catalog { projects }
import /src/game { Game }
import /src/instruction { Instruction }
import /src/project { Project }
import /src/work { Snag, Work }

// Where the project is in the list, and in the book.
pub fn index_of(project: Project) -> Size {
  projects.find(project) else panic("it's in the catalog")
}

pub fn dealt(project: Project, seed: u64 = 1) -> Game {
  var rng = random.new(seed)
  Game.deal(project, edit rng)
}

// The project's instructions that have these titles.
pub fn named(project: Project, titles: [Text]) -> List<Instruction> {
  titles.map(title => {
    project.working_order.first_where(instruction => instruction.title == title)
      else panic("the {project.title} has no instruction {title}")
  })
}

pub fn titles_of(order: [Instruction]) -> List<Text> { order.map(instruction => instruction.title) }

pub fn working_titles(project: Project) -> List<Text> { titles_of(project.working_order) }

// The working order, up to and including the first step with this title.
pub fn as_far_as(project: Project, last: Str) -> List<Text> {
  titles = working_titles(project)
  at = titles.find_where(title => title == last)
    else panic("the {project.title} has no instruction {last}")
  titles[..=at]
}

// The working order, with this step put off until the end.
pub fn put_last(project: Project, last: Str) -> List<Text> {
  working_titles(project).filter(title => title != last) + [copy last]
}

// The first position that has this instruction, of those that aren't done.
pub fn position_to_do(game: Game, instruction: Instruction) -> Size {
  offset =
    game.order[game.done()..].find(instruction) else panic("{instruction.title} isn't still to do")
  game.done() + offset
}

// Does this instruction next, as Enter would, or returns what stops it.
pub fn do_next(edit game: Game, instruction: Instruction) -> Snag? {
  game.move(position_to_do(game, instruction), game.done())
  game.step()
}

// A game in which these steps have been done, none of which may be stuck.
pub fn game_after(project: Project, titles: [Text]) -> Game {
  var game = dealt(project)
  for instruction in named(project, titles) {
    if do_next(edit game, instruction) is not none { panic("{instruction.title} is stuck") }
  }

  game
}

// The working order, after this many swaps. Orders that are nearly right get furthest.
pub fn after_swaps(project: Project, swaps: Int, edit rng: random.Rng) -> List<Instruction> {
  var order = copy project.working_order
  for _ in 0..swaps { order.swap(rng.below(order.size), rng.below(order.size)) }
  order
}

// Takes the first instruction that can be followed out of `left`, and returns it with the work that
// it makes. So a step is put off until it can be done.
pub fn follow_first_possible(edit left: List<Instruction>, work: Work) -> (Instruction, Work)? {
  for at in 0..left.size {
    if left[at].follow(work) is :done(after, _) { return (left.remove(at), after) }
  }

  none
}
