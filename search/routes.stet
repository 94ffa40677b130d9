// Finds a series of single changes that solves a whole problem.

import ../plans { NoPlan }
import ../problem { Problem }
import ./groups
import ./search { OutOfEffort, Route, Search }
import ./shortest

// The problem has to have been validated.
pub fn find(problem: Problem, max_effort: Size) -> Route fails NoPlan {
  var effort_left: Int = max_effort, routes = List<Route>()
  for part in groups.split(problem) {
    var search = Search(part, effort_left)
    routes.push(shortest.find(edit search) catch OutOfEffort(_) {
      fail NoPlan.gave_up(search.tree(:forward).obstacles())
    })

    effort_left -= search.effort()
  }

  // Earlier changes get the first places in the waves, and the longest route needs them most.
  routes.sort_by(route => -route.changes.size)
  Route {
    changes: routes.flat_map(route => route.changes),
    is_known_shortest: routes.all(route => route.is_known_shortest),
  }
}
