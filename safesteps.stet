// Finds an order of small changes from one valid configuration to another that keeps every rule
// true along the way.

pub module

import ./final_check { checked_plan, is_sound }
import ./goals
import ./options as choices
import ./permits
import ./plans
import ./problem as problems
import ./retrace
import ./rule
import ./safety
import ./timing
import ./values
import ./waits
import ./waves
import ./words

pub type Value = values.Value
pub type Configuration = values.Configuration
pub type Permit = permits.Permit
pub type Range = permits.Range
pub type Rule = rule.Rule
pub type Problem = problems.Problem
pub type BadRule = rule.BadRule
pub type BadProblem = problems.BadProblem
pub type Plan = plans.Plan
pub type Wave = plans.Wave
pub type Change = plans.Change
pub type Wait = plans.Wait
pub type Conflict = plans.Conflict
pub type NoPlan = plans.NoPlan
pub type Obstacle = plans.Obstacle
pub type CannotUndo = plans.CannotUndo
pub type WaveSize = waves.WaveSize
pub type Durations = timing.Durations
pub type Options = choices.Options
pub type Goal = choices.Goal

// Returns waves of permitted changes that lead from the problem's start to its target.
pub fn plan(problem: Problem, options: Options = Options {}) -> Plan
    fails BadProblem | BadRule | NoPlan {
  claim if succeeds { words.are_known(problem, options.known_words) }
  claim if succeeds { safety.keeps_every_rule(problem, result.waves) }
  claim if succeeds { safety.ends_at_target(problem, result.waves) }
  claim if succeeds { safety.is_permitted(problem, result.waves) }
  claim if succeeds { waves.are_small(result.waves, options.max_wave_size) }
  claim if succeeds { waves.marks_temporary(result.waves) }
  claim if succeeds {
    waits.are_true(problem, result.waves, options.max_wave_size, options.durations)
  }

  claim if succeeds { timing.are_valid(options.durations, problem) }
  claim if succeeds {
    result.time == timing.plan_time(options.durations, result.waves)
  }

  problem.validate(options.known_words)
  timing.validate(options.durations, problem)
  match options.goal {
    :fewest_changes => goals.fewest_changes(problem, options)
    :least_time => goals.least_time(problem, options)
  }
}

// Returns a plan that undoes the finished changes of another, latest first, and so leads back to
// the problem's start. The problem and options are those that the original was made with.
// also_finished lists the settings whose changes in the next wave have finished too.
pub fn way_back(
  original: Plan,
  problem: Problem,
  options: Options,
  finished_waves: Int,
  also_finished: [Text] = [],
) -> Plan fails BadProblem | BadRule | CannotUndo {
  spec done = retrace.finished_by(original.waves, finished_waves, also_finished)

  claim if succeeds { leads_back(problem, options, done, result) }
  claim if succeeds { result.time <= timing.plan_time(options.durations, done) }
  claim if succeeds {
    not result.is_known_shortest and not result.is_known_quickest
  }

  claim if succeeds {
    retrace.can_stop_at(original.waves, finished_waves, also_finished)
  }

  claim if succeeds { safety.is_permitted(problem, done) }
  claim if succeeds { words.are_known(problem, options.known_words) }
  claim if succeeds { timing.are_valid(options.durations, problem) }
  claim if fails CannotUndo(_) {
    any wave in done {
      any change in wave {
        not retrace.may_undo(problem, change.setting, change.from, change.to)
      }
    }
  }

  problem.validate(options.known_words)
  timing.validate(options.durations, problem)
  finished = retrace.finished_part(original.waves, finished_waves, also_finished)
  here = retrace.follow(problem, finished, options.max_wave_size)
  draft = retrace.undo(problem, finished)
  homeward = Problem { ..problem, start: here, target: problem.start }

  // Durations count under both goals, or regrouping could make it slower than the way out.
  proposed = waves.settle(homeward, draft, options.max_wave_size, options.durations)
  back = checked_plan(homeward, options, proposed)
  if back.time > timing.of_plan(options.durations, finished) {
    panic("safesteps made a way back that's slower than the way out")
  }

  back
}

// It's a sound plan from where the finished waves have led to the problem's start.
spec fn leads_back(problem: Problem, options: Options, finished: [Wave], back: Plan) -> Bool {
  any here: Configuration {
    retrace.leads_to(problem.start, finished, here)
      and is_sound(Problem { ..problem, start: here, target: problem.start }, options, back)
  }
}
