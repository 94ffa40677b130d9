// Finds a series of single changes that solves a whole problem.

import ../plans { NoPlan, Obstacle }
import ../problem { Problem }
import ./groups
import ./guided
import ./search { OutOfEffort, Route, Search }
import ./shortest
import ./tidy { tidy }

// One part in this many of the effort may go to looking for the shortest routes.
const shortest_share = 20

// One part in this many is kept for finding out why a search failed.
const diagnosis_share = 10

// The problem has to have been validated.
pub fn find(problem: Problem, max_effort: Size) -> Route fails NoPlan {
  // A route isn't called shortest if any part of it came from the guided search.
  claim if succeeds and result.is_known_shortest { guided.find never called }

  var parts = groups.split(problem), routes = List<Route>(), effort_left: Int = max_effort
  parts.sort_by(part => part.start.size)

  // Every part gets its short search first, so that a hard one can't hide one that has no route.
  short_routes = shortest_routes(parts, edit effort_left)
  var parts_left = short_routes.count(best => best is none)
  for index, best in short_routes {
    // Without this, the proof takes a long search.
    invariant guided.find never called or any route in routes { not route.is_known_shortest }

    routes.push(best else any_route(parts[index], parts_left, edit effort_left))
    if best is none { parts_left -= 1 }
  }

  // This comes last, so that it only uses effort that no search needed.
  for index, edit route in routes {
    if not route.is_known_shortest {
      route.changes = tidy(parts[index], route.changes, edit effort_left)
    }
  }

  // Earlier changes get the first places in the waves, and the longest route needs them most.
  routes.sort_by(route => -route.changes.size)
  Route {
    changes: routes.flat_map(route => route.changes),
    is_known_shortest: routes.all(route => route.is_known_shortest),
  }
}

// Each part gets an even share of the patience that's left, so large ones gain by going last. Its
// route is none if that share runs out before one is found.
fn shortest_routes(parts: [Problem], edit effort_left: Int) -> List<Route?> {
  var routes = List<Route?>(), patience_left = effort_left / shortest_share
  for done, part in parts {
    var search = Search(part, patience_left / (parts.size - done))
    routes.push(shortest.find(edit search) catch OutOfEffort(_) { none })
    patience_left -= search.effort()
    effort_left -= search.effort()
  }

  routes
}

fn any_route(part: Problem, parts_left: Size, edit effort_left: Int) -> Route {
  claim if succeeds { not result.is_known_shortest }

  reserve = effort_left / diagnosis_share
  var search = Search(part, effort_left - reserve)
  route = guided.find(edit search, parts_left) catch OutOfEffort(_) {
    fail diagnose(part, search.obstacles(), reserve)
  }

  effort_left -= search.effort()
  route
}

// A few settings that are deadlocked can hide among many that are free. With only the rules that
// held the search back, they fall into a small part of their own. If that has no route, then more
// rules can't give it one.
fn diagnose(problem: Problem, obstacles: List<Obstacle>, effort: Int) -> NoPlan {
  names = Set.of(obstacles.map(obstacle => obstacle.rule))
  parts =
    groups.split(Problem { ..problem, rules: problem.rules.filter(rule => names.has(rule.name)) })
  for part in parts {
    {
      var search = Search(part, effort / parts.size)
      _ = guided.find(edit search)
    } catch e {
      if e is NoPlan(reason) { return reason }
    }
  }

  :gave_up(obstacles)
}
