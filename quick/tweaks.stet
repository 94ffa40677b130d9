// Small random rewrites of a route, which find savings that no other rewrite looks for.

import random { Rng }
import ../search/search { OutOfEffort, effort_per_entry }
import ../search/tidy { next_of_same }
import ./jobs { Order }
import ./space { Space, Step }

type Tweak = move_jobs | sort_jobs | add_stop | drop_stop | step_aside

// One job alone often can't go anywhere better, but moving many at once is mostly worse.
const most_jobs_moved = 3

// Most sorts are of a few waves' worth of jobs, which leaves what other tweaks have gained. Some
// are of all the jobs, since those tweaks may have changed what's best.
const most_waves_sorted = 6
const chance_of_sorting_all = 0.2

// Returns a safe route that's much like this one, or none if the tweak that was drawn won't do.
pub fn tweak(edit space: Space, edit rng: Rng, route: [Step]) -> List<Step>? fails OutOfEffort {
  space.charge((route.size + space.domains.size) * effort_per_entry)
  tweaked = match Tweak.all[rng.below(Tweak.all.size)] {
    :move_jobs => return move_jobs(edit space, edit rng, route)
    :sort_jobs => return sort_jobs(edit space, edit rng, route)
    :add_stop => try add_stop(edit space, edit rng, route)
    :drop_stop => try drop_stop(edit space, edit rng, route)
    :step_aside => try step_aside(edit space, edit rng, route)
  }

  if space.is_safe(tweaked) { tweaked } else { none }
}

fn move_jobs(edit space: Space, edit rng: Rng, route: [Step]) -> List<Step>? {
  var all = jobs.split(space, route)
  for _ in 0..rng.between(1, most_jobs_moved) {
    job = all.remove(rng.below(all.size))
    all.insert(rng.between(0, all.size), job)
  }

  jobs.safe_route(edit space, all)
}

fn sort_jobs(edit space: Space, edit rng: Rng, route: [Step]) -> List<Step>? {
  var all = jobs.split(space, route)
  size = if rng.chance(chance_of_sorting_all) {
    all.size
  } else {
    min(all.size, rng.between(2, most_waves_sorted * space.max_wave_size))
  }

  first = rng.between(0, all.size - size)
  jobs.sort(space, edit all[first..first + size], Order.all[rng.below(Order.all.size)])
  jobs.safe_route(edit space, all)
}

// Makes a change by way of another value.
fn add_stop(edit space: Space, edit rng: Rng, route: [Step]) -> List<Step>? {
  at = rng.below(route.size)
  step = route[at]
  stop = try rng.choice(space.sample_moves(step.setting, step.from, []))
  onward = Step { ..step, from: stop }
  if not space.permits(onward) { return none }
  route[..at] + [Step { ..step, to: stop }, onward] + route[at + 1..]
}

// Merges a change with its setting's next one, in the place of either. If they cancel out, both go.
fn drop_stop(edit space: Space, edit rng: Rng, route: [Step]) -> List<Step>? {
  var pairs = List<(Size, Size)>()
  for at, next in next_of_same(route.map(step => step.setting)) {
    if next is some(later) { pairs.push((at, later)) }
  }

  (first, second) = try rng.choice(pairs)
  merged = Step { ..route[first], to: route[second].to }
  var between = copy route[first + 1..second]
  if merged.from != merged.to {
    if not space.permits(merged) { return none }
    between.insert(if rng.chance(0.5) { 0 } else { between.size }, merged)
  }

  route[..first] + between + route[second + 1..]
}

// Gives a setting that no job needs another value for the whole route, as when capacity is added so
// that more servers can be down at once.
fn step_aside(edit space: Space, edit rng: Rng, route: [Step]) -> List<Step>? {
  steps = jobs.split(space, route).filter(job => job.role is :ordinary).flat_map(job => job.steps)
  busy = Set.of(steps.map(step => step.setting))
  idle = space.parts.values().join([]).filter(each => {
    space.domains[each].origin == space.domains[each].goal and not busy.has(each)
  })

  setting = try rng.choice(idle)
  from = space.domains[setting].origin
  to = try rng.choice(space.sample_moves(setting, from, []))
  back = Step { setting, from: to, to: from }
  if not space.permits(back) { return none }
  [Step { setting, from, to }] + route.filter(step => step.setting != setting) + [back]
}
