// Finds an order of small changes from one valid configuration to another that keeps every rule
// true along the way.

pub module

import ./cost { Cost }
import ./permits
import ./plans
import ./problem as problems
import ./quick/quickest { Proposal }
import ./quick/space { Space }
import ./retrace
import ./rule
import ./safety
import ./search/routes
import ./timing
import ./values
import ./waits
import ./waves
import ./words

pub type Value = values.Value
pub type Configuration = values.Configuration
pub type Permit = permits.Permit
pub type Range = permits.Range
pub type Rule = rule.Rule
pub type Problem = problems.Problem
pub type BadRule = rule.BadRule
pub type BadProblem = problems.BadProblem
pub type Plan = plans.Plan
pub type Wave = plans.Wave
pub type Change = plans.Change
pub type Wait = plans.Wait
pub type Conflict = plans.Conflict
pub type NoPlan = plans.NoPlan
pub type Obstacle = plans.Obstacle
pub type CannotUndo = plans.CannotUndo
pub type WaveSize = waves.WaveSize
pub type Durations = timing.Durations

// What the plan should have as little of as it can.
pub type Goal = fewest_changes | least_time

pub data Options {
  max_wave_size: WaveSize = 8,
  // Limits the search's time and memory, both of which grow in proportion to it. It doesn't depend
  // on the machine, so a problem always gets the same answer. The least time may spend it once
  // more, and above the default, smaller efforts are tried first.
  max_effort: Size = routes.default_effort,
  // Words that a formula may have besides those in the problem. Listing one permits no change.
  known_words: List<Text> = [],
  // How long one change to a setting takes, from 1 to 1,000,000. It's 1 for any that isn't listed.
  durations: Durations = Map(),
  goal: Goal = :fewest_changes,
}

// Returns waves of permitted changes that lead from the problem's start to its target.
pub fn plan(problem: Problem, options: Options = Options {}) -> Plan
    fails BadProblem | BadRule | NoPlan {
  claim if succeeds { words.are_known(problem, options.known_words) }
  claim if succeeds { safety.keeps_every_rule(problem, result.waves) }
  claim if succeeds { safety.ends_at_target(problem, result.waves) }
  claim if succeeds { safety.is_permitted(problem, result.waves) }
  claim if succeeds { waves.are_small(result.waves, options.max_wave_size) }
  claim if succeeds { waves.marks_temporary(result.waves) }
  claim if succeeds {
    waits.are_true(problem, result.waves, options.max_wave_size, options.durations)
  }

  claim if succeeds { timing.are_valid(options.durations, problem) }
  claim if succeeds {
    result.time == timing.plan_time(options.durations, result.waves)
  }

  problem.validate(options.known_words)
  timing.validate(options.durations, problem)
  route = routes.find(problem, options.max_effort) catch reason {
    if options.goal is :fewest_changes or reason is not :gave_up(_) { fail reason }

    // That search repeats its checks, so very many rules can make it give up on a small problem.
    var space = Space(problem, options.durations, options.max_wave_size, options.max_effort)
    return settled(problem, options, quickest.solve_small(edit space) else fail reason)
  }

  gathered = waves.gather(problem, route.changes, options.max_wave_size)
  usual = Plan { ..checked(problem, options, gathered), is_known_shortest: route.is_known_shortest }
  match options.goal {
    :fewest_changes => usual
    :least_time => quickened(problem, options, route.changes, usual)
  }
}

// Returns a plan that undoes the finished changes of another, latest first, and so leads back to
// the problem's start. The problem and options are those that the original was made with.
// also_finished lists the settings whose changes in the next wave have finished too.
pub fn way_back(
  original: Plan,
  problem: Problem,
  options: Options,
  finished_waves: Int,
  also_finished: [Text] = [],
) -> Plan fails BadProblem | BadRule | CannotUndo {
  spec done = retrace.finished_by(original.waves, finished_waves, also_finished)

  claim if succeeds { leads_back(problem, options, done, result) }
  claim if succeeds { result.time <= timing.plan_time(options.durations, done) }
  claim if succeeds {
    not result.is_known_shortest and not result.is_known_quickest
  }

  claim if succeeds {
    retrace.can_stop_at(original.waves, finished_waves, also_finished)
  }

  claim if succeeds { safety.is_permitted(problem, done) }
  claim if succeeds { words.are_known(problem, options.known_words) }
  claim if succeeds { timing.are_valid(options.durations, problem) }
  claim if fails CannotUndo(_) {
    any wave in done {
      any change in wave {
        not retrace.may_undo(problem, change.setting, change.from, change.to)
      }
    }
  }

  problem.validate(options.known_words)
  timing.validate(options.durations, problem)
  finished = retrace.finished_part(original.waves, finished_waves, also_finished)
  here = retrace.follow(problem, finished, options.max_wave_size)
  draft = retrace.undo(problem, finished)
  homeward = Problem { ..problem, start: here, target: problem.start }

  // Durations count under both goals, or regrouping could make it slower than the way out.
  proposed = waves.settle(homeward, draft, options.max_wave_size, options.durations)
  back = checked(homeward, options, proposed)
  if back.time > timing.of_plan(options.durations, finished) {
    panic("safesteps made a way back that's slower than the way out")
  }

  back
}

// It's a sound plan from where the finished waves have led to the problem's start.
spec fn leads_back(problem: Problem, options: Options, finished: [Wave], back: Plan) -> Bool {
  any here: Configuration {
    retrace.leads_to(problem.start, finished, here)
      and is_sound(Problem { ..problem, start: here, target: problem.start }, options, back)
  }
}

// What holds of a plan under both goals.
spec fn is_sound(problem: Problem, options: Options, found: Plan) -> Bool {
  safety.keeps_every_rule(problem, found.waves)
    and safety.ends_at_target(problem, found.waves)
    and safety.is_permitted(problem, found.waves)
    and waves.are_small(found.waves, options.max_wave_size)
    and waves.marks_temporary(found.waves)
    and waits.are_true(problem, found.waves, options.max_wave_size, options.durations)
    and found.time == timing.plan_time(options.durations, found.waves)
}

// usual is the default goal's plan, which was gathered from the route.
fn quickened(problem: Problem, options: Options, route: [Change], usual: Plan) -> Plan {
  proved require is_sound(problem, options, usual)
  claim is_sound(problem, options, result)
  claim result.time <= usual.time
  claim if result.time == usual.time {
    result.waves.sum(wave => wave.size) <= usual.waves.sum(wave => wave.size)
  }

  var space = Space(problem, options.durations, options.max_wave_size, options.max_effort)
  found = settled(problem, options, quickest.improve(edit space, route, usual.waves))
  best = if Cost.of(found) < Cost.of(usual) { found } else { usual }
  Plan {
    ..best,
    is_known_shortest: usual.is_known_shortest and Cost.of(best).changes == Cost.of(usual).changes,
    is_known_quickest: found.is_known_quickest,
  }
}

fn settled(problem: Problem, options: Options, proposal: Proposal) -> Plan {
  claim is_sound(problem, options, result)

  proposed = waves.settle(problem, proposal.waves, options.max_wave_size, options.durations)
  found = checked(problem, options, proposed)
  Plan { ..found, is_known_quickest: found.time == proposal.least_possible }
}

// Every plan comes from here.
fn checked(problem: Problem, options: Options, take proposed: List<Wave>) -> Plan {
  if not safety.is_safe(problem, proposed) { panic("safesteps made a plan that isn't safe") }
  if not waits.check(problem, proposed, options.max_wave_size, options.durations) {
    panic("safesteps gave a false reason for a wait")
  }

  time = timing.of_plan(options.durations, proposed)
  Plan { waves: proposed, is_known_shortest: false, time, is_known_quickest: false }
}
