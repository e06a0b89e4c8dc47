// Checks the game against the laws of cloth and the model, after every step of every order. That
// takes a few minutes, so it's left out of the gate. README.md says how to run it.
import error
import parallel
import random
import /src/catalog { projects }
import /src/project { Project }
import /src/work { Work }
import /test/laws
import /test/model
import /test/search { Cutoff }
import /test/steps { follow_first_possible }

// The satchel can go wrong in too many ways to follow every order past a stray seam, so it gets
// shuffled ones too.
const most_steps_in_full = 13
const shuffles = 400_000

fn fault_in(work: Work) -> Text? {
  why = try (laws.broken_by(work) else model.disagreement(work))
  "{why}, in {work.piles}"
}

// Follows a shuffled order, putting off each step until it can be done.
fn fault_in_shuffle(project: Project, seed: u64) -> Text? {
  var rng = random.new(seed), left = copy project.working_order, work = Work.new(project.cloths)
  rng.shuffle(edit left)
  while follow_first_possible(edit left, work) is some((_, after)) {
    if fault_in(after) is some(why) { return why }
    work = after
  }

  none
}

fn stop_at_first(project: Project, faults: [Text?]) {
  for found in faults {
    if found is some(why) { fail error.other("{project.title}: {why}") }
  }
}

fn main() {
  for project in projects {
    count = project.working_order.size
    cutoff: Cutoff = if count <= most_steps_in_full { :nowhere } else { :stray_seam }
    var level = search.start(project), compared = 0
    for _ in 0..count {
      level = search.next_level(project, level, cutoff)
      stop_at_first(project, parallel.map(level, reached => fault_in(reached.work)))
      compared += level.size
    }

    Console.print("{project.title}: they agree in {compared.with_commas()} states")
    if cutoff is :stray_seam {
      seeds = List.filled_by(shuffles, seed => u64(seed))
      stop_at_first(project, parallel.map(seeds, seed => fault_in_shuffle(project, seed)))
      Console.print("{project.title}: they agree in {shuffles.with_commas()} shuffled orders")
    }
  }
}
