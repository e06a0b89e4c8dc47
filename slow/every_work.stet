// Checks the game against the laws of cloth and the model, after every step of every order. That
// takes a few minutes, so it's left out of the gate. README.md says how to run it.
import parallel
import /src/catalog { projects }
import /test/laws
import /test/model
import /test/search { Cutoff }

// The satchel can go wrong in too many ways to follow it past a stray seam.
const most_steps_in_full = 13

fn main() -> u8 {
  for project in projects {
    steps = project.working_order.size
    cutoff: Cutoff = if steps <= most_steps_in_full { :nowhere } else { :stray_seam }
    var level = search.start(project), compared = 0
    for _ in 0..steps {
      level = search.next_level(project, level, cutoff)
      faults = parallel.map(
        level,
        reached => laws.broken_by(reached.work) else model.disagreement(reached.work),
      )
      for at, found in faults {
        if found is some(why) {
          Console.print("{project.title}: {why}, in {level[at].work.piles}")
          return 1
        }
      }

      compared += level.size
    }

    Console.print("{project.title}: they agree in {compared.with_commas()} states")
  }

  0
}
