// Times the package on one large problem, as in `bench upgrade 1000`. With a further number, as in
// `bench upgrade 1000 7`, it plans for the least time, and every 7th setting takes 30. With 0, none
// does. With `back` first, as in `bench back ring 200 0`, it times the way back from the plan's
// end. These may come last:
// - `waves=16` sets max_wave_size, and `effort=5000` sets max_effort.
// - `squares=53` gives each setting whose name ends in i the duration 1 + i * i % 53.

import safesteps { NoPlan, Options, WaveSize, plan, way_back }
import ./builders { count_changes }
import ./scenarios

fn main() -> u8 {
  all_args = Env.args()
  is_back = all_args.first() == "back"
  args = all_args[Int(is_back)..]
  [name, number, ..] = args else return usage()
  size = Size.of(number.to_int() else return usage()) else return usage()
  problem = match name {
    "services" => scenarios.separate_services(size)
    "ramps" => scenarios.separate_ramps(size)
    "needs" => scenarios.shared_needs(size)
    "upgrade" => scenarios.rolling_upgrade(size)
    "plain_upgrade" => scenarios.plain_upgrade(size)
    "swap" => scenarios.roomy_swap(size)
    "swaps" => scenarios.address_swaps(size)
    "ring" => scenarios.address_ring(size)
    "shift" => scenarios.load_shift(size)
    "borrow" => scenarios.borrowed_room(size)
    "pools" => scenarios.stopped_pools(size, level: 10, max_step: 100, is_summed: false)
    "summed_pools" => scenarios.stopped_pools(size, level: 10, max_step: 100, is_summed: true)
    "slow_pools" => scenarios.stopped_pools(size, level: 100, max_step: 10, is_summed: false)
    "stop" => scenarios.stopped_services(size)
    "tree" => scenarios.dependent_services(size, i => [(i - 1) / 2])
    "mesh" => scenarios.dependent_services(size, i => [i / 2, i / 3])
    "busy" => scenarios.busy_servers(size)
    "weighted" => scenarios.weighted_servers(size)
    "surge" => scenarios.surge(size)
    "drain" => scenarios.drain(size, is_traffic_last: false)
    "drain_last" => scenarios.drain(size, is_traffic_last: true)
    "launch" => scenarios.launch(size)
    "regroup" => scenarios.regrouping(size)
    "rotate" => scenarios.rotation(size)
    "stuck" => scenarios.hopeless_rotation(size)
    "deadlock" => scenarios.hidden_deadlock(size)
    "hopeless" => scenarios.hopeless_count(size)
    "table" => scenarios.version_table(size)
    "prices" => scenarios.priced_pools(size)
    else => scenarios.padded(scenarios.Padding.from_name(name) else return usage(), size)
  }

  var options = Options {}
  for arg in args[2..] {
    (key, value) = "{arg}".cut('=')
    amount = Size.of((value else key).to_int() else return usage()) else return usage()
    match key {
      _ if value is none => options = scenarios.least_time(problem, amount)
      "waves" => options.max_wave_size = WaveSize.of(amount) else return usage()
      "effort" => options.max_effort = amount
      "squares" if amount > 0 => options.durations = scenarios.squares(problem, amount)
      else => return usage()
    }
  }

  var began = Clock.monotonic()
  outcome = {
    var found = plan(problem, options)
    if is_back {
      began = Clock.monotonic()
      found = way_back(found, problem, options, found.waves.size)
    }

    time = if options.goal is :least_time { ", taking {found.time}" } else { "" }
    "{count_changes(found)} changes in {found.waves.size} waves{time}"
  } catch NoPlan(reason) {
    "{reason}"
  }

  Console.print(outcome)
  Log.line("{problem.start.size} settings took {Clock.monotonic() - began}")
  0
}

fn usage() -> u8 {
  Log.line(
    "usage: bench [back] SCENARIO SIZE [SPACING] [OPTION=N ...], as bench/main.stet describes"
  )
  2
}
