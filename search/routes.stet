// Finds a series of single changes that solves a whole problem.

import ../plans { NoPlan, Obstacle }
import ../problem { Problem }
import ./groups
import ./guided
import ./search { OutOfEffort, Route, Search }
import ./shortest
import ./tidy { tidy }

// One part in this many of the effort may go to looking for the shortest routes.
const shortest_share = 20

// One part in this many is kept for finding out why a search failed.
const diagnosis_share = 10

pub const default_effort = 1_000_000_000

// If a search gives up, the next gets this many times its effort.
const growth = 4

// The search for the shortest routes gets its share of at most this. Unless it succeeds, it takes
// all that it's given, and stores most of what it tries.
const most_effort_for_shortest = 20 * default_effort

// The problem has to have been validated.
pub fn find(problem: Problem, max_effort: Size) -> Route fails NoPlan {
  // A route isn't called shortest if any part of it came from the guided search.
  claim if succeeds and result.is_known_shortest { guided.find never called }

  // A raised effort only fails where the default does.
  claim if max_effort == default_effort and succeeds {
    routes_within(parts_of(problem), default_effort) succeeds
  }

  claim if max_effort > default_effort and fails {
    routes_within(parts_of(problem), default_effort) fails
  }

  parts = parts_of(problem)
  if max_effort <= default_effort { return joined(routes_within(parts, max_effort)) }

  // A raised effort buys a longer look for the shortest routes, which may replace the usual ones.
  var effort_left: Int = min(max_effort, most_effort_for_shortest)
  short_routes = shortest_routes(parts, edit effort_left) catch reason {
    // Only a collision of hashes could make these two disagree, and then a route wins.
    return joined(routes_within(parts, default_effort) catch _ { fail reason })
  }

  if short_routes.all(best => best?.is_known_shortest == true) {
    return joined(short_routes.filter_map(best => best))
  }

  var routes = routes_by_growing_effort(parts, max_effort)
  for index, best in short_routes {
    if best is some(route) and route.changes.size < routes[index].changes.size {
      routes[index] = route
    }
  }

  Route { ..joined(routes), is_known_shortest: false }
}

// The smallest come first.
fn parts_of(problem: Problem) -> List<Problem> {
  var parts = groups.split(problem)
  parts.sort_by(part => part.start.size)
  parts
}

fn joined(take routes: List<Route>) -> Route {
  // Earlier changes get the first places in the waves, and the longest route needs them most.
  routes.sort_by(route => -route.changes.size)
  Route {
    changes: routes.flat_map(route => route.changes),
    is_known_shortest: routes.all(route => route.is_known_shortest),
  }
}

// How widely a search looks depends on its limit, so with a huge one it may fill the memory before
// it comes to a route that's easy to find. More effort is only used where less has failed.
fn routes_by_growing_effort(parts: [Problem], max_effort: Size) -> List<Route> {
  claim if fails { routes_within(parts, default_effort) fails }

  var effort: Size = default_effort
  loop {
    return routes_within(parts, effort) catch reason {
      if reason is not :gave_up(_) or effort >= max_effort { fail reason }
      effort = min(effort * growth, max_effort)
      continue
    }
  }
}

// Returns a route for each part.
fn routes_within(parts: [Problem], max_effort: Size) -> List<Route> {
  claim if succeeds and result.all(route => route.is_known_shortest) { guided.find never called }

  var routes = List<Route>(), effort_left: Int = max_effort

  // Every part gets its short search first, so that a hard one can't hide one that has no route.
  short_routes = shortest_routes(parts, edit effort_left)
  var parts_left = short_routes.count(best => best is none)
  for index, best in short_routes {
    // Without this, the proof takes a long search.
    invariant guided.find never called or any route in routes { not route.is_known_shortest }

    routes.push(best else any_route(parts[index], parts_left, edit effort_left))
    if best is none { parts_left -= 1 }
  }

  // This comes last, so that it only uses effort that no search needed.
  for index, edit route in routes {
    if not route.is_known_shortest {
      route.changes = tidy(parts[index], route.changes, edit effort_left)
    }
  }

  routes
}

// Each part gets an even share of the patience that's left, so large ones gain by going last. Its
// route is none if that share runs out before one is found.
fn shortest_routes(parts: [Problem], edit effort_left: Int) -> List<Route?> {
  var routes = List<Route?>(), patience_left = effort_left / shortest_share
  for done, part in parts {
    var search = Search(part, patience_left / (parts.size - done))
    routes.push(shortest.find(edit search) catch OutOfEffort(_) { none })
    patience_left -= search.effort()
    effort_left -= search.effort()
  }

  routes
}

fn any_route(part: Problem, parts_left: Size, edit effort_left: Int) -> Route {
  claim if succeeds { not result.is_known_shortest }

  reserve = effort_left / diagnosis_share
  var search = Search(part, effort_left - reserve)
  route = guided.find(edit search, parts_left) catch OutOfEffort(_) {
    fail diagnose(part, search.obstacles(), reserve)
  }

  effort_left -= search.effort()
  route
}

// A few settings that are deadlocked can hide among many that are free. With only the rules that
// held the search back, they fall into a small part of their own. If that has no route, then more
// rules can't give it one.
fn diagnose(problem: Problem, obstacles: List<Obstacle>, effort: Int) -> NoPlan {
  names = Set.of(obstacles.map(obstacle => obstacle.rule))
  parts =
    groups.split(Problem { ..problem, rules: problem.rules.filter(rule => names.has(rule.name)) })
  for part in parts {
    {
      var search = Search(part, effort / parts.size)
      _ = guided.find(edit search)
    } catch e {
      if e is NoPlan(reason) { return reason }
    }
  }

  :gave_up(obstacles)
}
