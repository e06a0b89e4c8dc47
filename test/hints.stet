// Asks for a hint after every start that can win, and after every wrong step from one. It's a
// script because the satchel is too slow for a test's unoptimized code.
//
// It goes on from a start only if the master nods at it. So if it gets to as many wins as the plain
// search counts, he never turns down a start that can win. And if each of his nods leads on to
// another or to a win, he never nods at one that can't.
import cores
import error
import tasks
import /src/catalog { projects }
import /src/game { Game }
import /src/instruction { Instruction }
import /src/pile { Pile }
import /src/project { Project }
import /src/seam { Seam }
import ./search
import ./steps { dealt, do_next, titles_of }

// This counts the processor's time, since other scripts run beside this one.
const hint_limits = tasks.Limits { cpu: :total(1s) }

// `left` is in the working order. `orders` is how many starts come to just this work.
data Start { game: Game, left: List<Instruction>, orders: Int }

// How many steps the master keeps, and the title of what he'd do next.
fn advice(game: Game) -> (Size, Text)? {
  found = tasks.isolated(limits: hint_limits, () => game.hint()) catch tasks.StopReport(report) {
    fail error.other("no hint came after {titles(game)}: {report}")
  }

  hint = try found
  (hint.kept, game.order[hint.next].title)
}

fn titles(game: Game) -> List<Text> { titles_of(game.order[..game.done()]) }

fn one_step_on(start: Start, instruction: Instruction) -> Start? {
  var next = copy start
  if do_next(edit next.game, instruction) is not none { return none }
  _ = next.left.remove(start.left.find(instruction) else panic("it's still to do"))
  next
}

// Returns the starts that are one step longer than this good one, and aren't turned down.
fn good_steps_from(start: Start) -> List<Start> {
  done = start.game.done()
  var good = List<Start>(), given: List<(Size, Text)?> = [advice(start.game)]
  for instruction in start.left {
    next = one_step_on(start, instruction) else continue
    said = advice(next.game)
    if said is some((kept, _)) and kept <= done { given.push(said) } else { good.push(next) }
  }

  // From here, and after any wrong step from here, he names the earliest of the good steps.
  earliest =
    good.first() else fail error.other("he nods at {titles(start.game)}, which leads nowhere")
  wanted = (done, earliest.game.order[done].title)
  if not given.all(said => said == wanted) {
    fail error.other(
      "he doesn't always say {wanted} at {titles(start.game)}, or a wrong step from it"
    )
  }

  good
}

fn count_wins(project: Project) -> Int {
  var level: List<Start> = [Start { game: dealt(project), left: project.working_order, orders: 1 }]
  for _ in project.working_order {
    var merged = Map<(List<Instruction>, List<Pile>, List<Seam>), Start>()
    for good in cores.map(level, start => good_steps_from(start)) {
      for next in good {
        work = next.game.work()
        key = (next.left, work.piles, work.seams)
        merged.get_or_insert_by(key, () => Start { ..next, orders: 0 }).orders += next.orders
      }
    }

    level = merged.values()
  }

  if not level.all(ending => ending.game.is_won()) {
    fail error.other("work that has lost got no hint")
  }

  level.sum(ending => ending.orders)
}

fn main() {
  for which, project in projects {
    count = count_wins(project)
    Console.print("{project.title}: the hints keep {count} winning orders")
    if count != search.winning_orders[which] { fail error.other("the plain search counts more") }
  }
}
