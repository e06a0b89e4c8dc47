// Counts the orders that win each project, and looks over all that they make. It's a script because
// the satchel is too slow for a test's unoptimized code.
import /src/catalog { projects }
import ./search

fn main() {
  for which, project in projects {
    winners = search.winners(project, :stray_seam_or_lost_join)
    count = winners.sum(winner => winner.orders)
    Console.print("{project.title}: {count} orders win")
    if count != search.winning_orders[which] { panic("other orders win the {project.title}") }
    for winner in winners {
      if search.complaint(winner.work) is some(why) { panic("a {project.title} won, but {why}") }
    }
  }
}
