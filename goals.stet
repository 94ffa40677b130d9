// Makes a plan for each of the two goals. The problem and the durations have to have been
// validated.

import ./cost { Cost }
import ./final_check { checked_plan, is_sound }
import ./options { Options }
import ./plans { Change, NoPlan, Plan }
import ./problem { Problem }
import ./quick/quickest { Proposal }
import ./quick/space { Space }
import ./search/routes
import ./search/search { Route }
import ./waves

pub fn fewest_changes(problem: Problem, options: Options) -> Plan fails NoPlan {
  claim if succeeds { is_sound(problem, options, result) }

  plan_from_route(problem, options, routes.find(problem, options.max_effort))
}

pub fn least_time(problem: Problem, options: Options) -> Plan fails NoPlan {
  claim if succeeds { is_sound(problem, options, result) }

  outcome = try_default_goal(problem, options)
  var space = Space(problem, options.durations, options.max_wave_size, options.max_effort)
  match take outcome {
    :found(route, usual) => {
      proposal = quickest.improve(edit space, route, usual.waves)
      better_of(usual, plan_from_proposal(problem, options, proposal))
    }
    // Its search repeats its checks, so very many rules can make it give up on a small problem.
    :gave_up(reason) =>
      plan_from_proposal(problem, options, quickest.solve_small(edit space) else fail reason)
  }
}

// What the default goal comes to, unless it shows that there's no plan. `found` has its route, and
// the plan that was gathered from that.
type Outcome = found(List<Change>, Plan) | gave_up(NoPlan)

fn try_default_goal(problem: Problem, options: Options) -> Outcome {
  claim if succeeds and result is :found(_, usual) { is_sound(problem, options, usual) }

  route = routes.find(problem, options.max_effort) catch reason {
    if reason is not :gave_up(_) { fail reason }
    return :gave_up(reason)
  }

  usual = plan_from_route(problem, options, route)
  :found(take route.changes, usual)
}

// Gathers the route's changes into waves, with no regard to their durations.
fn plan_from_route(problem: Problem, options: Options, route: Route) -> Plan {
  claim is_sound(problem, options, result)

  gathered = waves.gather(problem, route.changes, options.max_wave_size)
  Plan { ..checked_plan(problem, options, gathered), is_known_shortest: route.is_known_shortest }
}

// Moves the proposal's changes forward only where that adds no time.
fn plan_from_proposal(problem: Problem, options: Options, proposal: Proposal) -> Plan {
  claim is_sound(problem, options, result)

  settled = waves.settle(problem, proposal.waves, options.max_wave_size, options.durations)
  found = checked_plan(problem, options, settled)
  Plan { ..found, is_known_quickest: found.time == proposal.least_possible }
}

// Keeps the default goal's plan unless the other costs less. Only the first can know the fewest
// changes, and only the second the least time, so the marks come from both.
fn better_of(usual: Plan, quick: Plan) -> Plan {
  claim (result.waves == usual.waves and result.time == usual.time)
    or (result.waves == quick.waves and result.time == quick.time)
  claim result.time <= usual.time
  claim if result.time == usual.time {
    result.waves.sum(wave => wave.size) <= usual.waves.sum(wave => wave.size)
  }

  best = if Cost.of(quick) < Cost.of(usual) { quick } else { usual }
  Plan {
    ..best,
    is_known_shortest: usual.is_known_shortest and Cost.of(best).changes == Cost.of(usual).changes,
    is_known_quickest: quick.is_known_quickest,
  }
}
