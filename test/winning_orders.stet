// Counts the orders that win each project, and looks over all that they make. It's a script because
// the satchel is too slow for a test's unoptimized code.
import /src/catalog { projects }
import ./search

fn main() {
  for which, project in projects {
    winners = search.winners(project, :stray_seam_or_lost_join)
    count = winners.sum(winner => winner.orders)
    Console.print("{project.title}: {count} orders win")
    if count != search.winning_orders[which] { panic("other orders win the {project.title}") }
    for winner in winners {
      if search.complaint(winner.work) is some(why) { panic("a {project.title} won, but {why}") }

      // A bag that's ready lies in one pile, with its outer uppermost.
      piles = winner.work.piles
      looks_ready = project.title is not "Lined shoe bag" | "Satchel with a flap"
        or piles.size == 1 and piles[0].layers[0].piece.part is :outer
      if project.is_ready(winner.work) != looks_ready {
        panic("a {project.title} is misjudged as ready or not")
      }
    }
  }
}
