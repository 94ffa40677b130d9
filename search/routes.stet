// Finds a series of single changes that solves a whole problem, and decides what effort each search
// for it gets.
//
// Up to the default effort there's one attempt, which gets all of it. A raised effort can't be
// spent in that way. How widely a search looks depends on its limit, so with a huge one it may fill
// the memory before it comes to a route that's easy to find. So that goes to two stages:
//
// 1. A long look for the shortest routes, which is enough if it finds them for every part.
// 2. The attempt that the default effort would make, and then greater ones while they give up. Each
//    is made afresh, with a short search of its own, so that the first finds just what the default
//    effort does. Each part then gets the shorter of its two routes.

import ../plans { NoPlan }
import ../problem { Problem }
import ./attempt
import ./groups
import ./guided
import ./search { Route }

pub const default_effort = 1_000_000_000

// If an attempt gives up, the next gets this many times its effort.
const growth = 4

// Unless the long look succeeds, it takes all that it's given, and stores most of what it tries.
const most_effort_for_look = default_effort

// The problem has to have been validated.
pub fn find(problem: Problem, max_effort: Size) -> Route fails NoPlan {
  // A route isn't called shortest if any part of it came from the guided search.
  claim if succeeds and result.is_known_shortest { guided.find never called }

  // A raised effort only fails where the default does.
  claim if max_effort == default_effort and succeeds {
    attempt.run(parts_of(problem), default_effort) succeeds
  }

  claim if max_effort > default_effort and fails {
    attempt.run(parts_of(problem), default_effort) fails
  }

  parts = parts_of(problem)
  if max_effort <= default_effort {
    joined(attempt.run(parts, max_effort))
  } else {
    find_in_stages(parts, max_effort)
  }
}

// The smallest come first.
fn parts_of(problem: Problem) -> List<Problem> {
  var parts = groups.split(problem)
  parts.sort_by(part => part.start.size)
  parts
}

fn joined(take routes: List<Route>) -> Route {
  // Earlier changes get the first places in the waves, and the longest route needs them most.
  routes.sort_by(route => -route.changes.size)
  Route {
    changes: routes.flat_map(route => route.changes),
    is_known_shortest: routes.all(route => route.is_known_shortest),
  }
}

fn find_in_stages(parts: [Problem], max_effort: Size) -> Route {
  claim if succeeds and result.is_known_shortest { guided.find never called }
  claim if fails { attempt.run(parts, default_effort) fails }

  look = long_look(parts, max_effort)
  if look.routes.all(route => route?.is_known_shortest == true) {
    return joined(look.routes.filter_map(route => route))
  }

  // If the look found that there's no plan, greater attempts would be wasted. The first is still
  // made, so that not even a collision of hashes can cost a plan that the default effort finds.
  limit = if look.failure is none { max_effort } else { default_effort }
  attempted = attempt_up_to(parts, limit) catch reason { fail look.failure else reason }
  routes = List.filled_by(parts.size, part => shorter(attempted[part], look.routes[part]))
  Route { ..joined(routes), is_known_shortest: false }
}

// The route that was found for each part, if any. With a failure, no part has one.
data Look { routes: List<Route?>, failure: NoPlan? = none }

// It gets the share that a short search would have had in one attempt with all of the effort.
fn long_look(parts: [Problem], max_effort: Size) -> Look {
  effort = min(max_effort / attempt.shortest_share, most_effort_for_look)
  (routes, _) = attempt.shortest_routes(parts, effort) catch failure {
    return Look { routes: List<Route?>.filled(parts.size, none), failure }
  }

  Look { routes }
}

// Begins with the default effort, and only uses more where less has given up.
fn attempt_up_to(parts: [Problem], max_effort: Size) -> List<Route> {
  claim if fails { attempt.run(parts, default_effort) fails }

  var effort: Size = default_effort
  loop {
    return attempt.run(parts, effort) catch reason {
      if reason is not :gave_up(_) or effort >= max_effort { fail reason }
      effort = min(effort * growth, max_effort)
      continue
    }
  }
}

// A tie goes to the attempt, so that more effort only changes a route where it's an improvement.
fn shorter(attempted: Route, from_look: Route?) -> Route {
  if from_look is some(route) and route.changes.size < attempted.changes.size {
    route
  } else {
    attempted
  }
}
