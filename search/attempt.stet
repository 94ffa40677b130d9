// One attempt to find a route for each part of a problem, within a fixed effort.
//
// Every part first gets a short search for its shortest route, so that a hard part can't hide one
// that has no route. Those that are left then get the guided search. Tidying comes last, so that it
// only uses effort that no search needed.

import ../plans { NoPlan, Obstacle }
import ../problem { Problem }
import ./groups
import ./guided
import ./search { OutOfEffort, Route, Search }
import ./shortest
import ./tidy { tidy }

// One part in this many of the effort may go to looking for the shortest routes.
pub const shortest_share = 20

// One part in this many is kept for finding out why a search failed.
const diagnosis_share = 10

// Returns a route for each part.
pub fn run(parts: [Problem], effort: Size) -> List<Route> fails NoPlan {
  claim if succeeds and result.all(route => route.is_known_shortest) { guided.find never called }

  (short_routes, spent) = shortest_routes(parts, effort / shortest_share)
  var routes = List<Route>(), effort_left = effort - spent
  var parts_left = short_routes.count(best => best is none)
  for index, best in short_routes {
    // Without this, the proof takes a long search.
    invariant guided.find never called or any route in routes { not route.is_known_shortest }

    routes.push(best else any_route(parts[index], parts_left, edit effort_left))
    if best is none { parts_left -= 1 }
  }

  for index, edit route in routes {
    if not route.is_known_shortest {
      route.changes = tidy(parts[index], route.changes, edit effort_left)
    }
  }

  routes
}

// Returns a route for each part, and the effort that was spent. Each part gets an even share of the
// effort that's left, so large ones gain by going last. Its route is none if that share runs out
// before one is found.
pub fn shortest_routes(parts: [Problem], effort: Int) -> (List<Route?>, Int) fails NoPlan {
  var routes = List<Route?>(), spent = 0
  for done, part in parts {
    var search = Search(part, (effort - spent) / (parts.size - done))
    routes.push(shortest.find(edit search) catch OutOfEffort(_) { none })
    spent += search.effort()
  }

  (routes, spent)
}

fn any_route(part: Problem, parts_left: Size, edit effort_left: Int) -> Route {
  claim if succeeds { not result.is_known_shortest }

  reserve = effort_left / diagnosis_share
  var search = Search(part, effort_left - reserve)
  route = guided.find(edit search, :shared_among(parts_left)) catch OutOfEffort(_) {
    fail diagnose(part, search.obstacles(), reserve)
  }

  effort_left -= search.effort()
  route
}

// A few settings that are deadlocked can hide among many that are free. With only the rules that
// held the search back, they fall into a small part of their own. If that has no route, then more
// rules can't give it one.
fn diagnose(problem: Problem, obstacles: List<Obstacle>, effort: Int) -> NoPlan {
  names = Set.of(obstacles.map(obstacle => obstacle.rule))
  parts =
    groups.split(Problem { ..problem, rules: problem.rules.filter(rule => names.has(rule.name)) })
  for part in parts {
    {
      var search = Search(part, effort / parts.size)
      _ = guided.find(edit search)
    } catch e {
      if e is NoPlan(reason) { return reason }
    }
  }

  :gave_up(obstacles)
}
