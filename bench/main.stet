// Times the package on one large problem, as in `bench upgrade 1000`. With a further number, as in
// `bench upgrade 1000 7`, it plans for the least time, and every 7th setting takes 30. With 0, none
// does.

import safesteps { NoPlan, Options, plan }
import ./scenarios

fn main() -> u8 {
  args = Env.args()
  [name, number, ..] = args else return usage()
  size = Size.of(number.to_int() else return usage()) else return usage()
  problem = match name {
    "services" => scenarios.separate_services(size)
    "ramps" => scenarios.separate_ramps(size)
    "needs" => scenarios.shared_needs(size)
    "upgrade" => scenarios.rolling_upgrade(size)
    "swaps" => scenarios.address_swaps(size)
    "ring" => scenarios.address_ring(size)
    "shift" => scenarios.load_shift(size)
    "borrow" => scenarios.borrowed_room(size)
    "regroup" => scenarios.regrouping(size)
    "rotate" => scenarios.rotation(size)
    "stuck" => scenarios.hopeless_rotation(size)
    "deadlock" => scenarios.hidden_deadlock(size)
    "hopeless" => scenarios.hopeless_count(size)
    "table" => scenarios.version_table(size)
    "prices" => scenarios.priced_pools(size)
    else => scenarios.padded(scenarios.Padding.from_name(name) else return usage(), size)
  }

  var options = Options {}
  if args.get(2) is some(spacing) {
    options = scenarios.least_time(
      problem,
      Size.of(spacing.to_int() else return usage()) else return usage(),
    )
  }

  began = Clock.monotonic()
  outcome = {
    found = plan(problem, options)
    time = if options.goal is :least_time { ", taking {found.time}" } else { "" }
    "{found.waves.sum(wave => wave.size)} changes in {found.waves.size} waves{time}"
  } catch NoPlan(reason) {
    "{reason}"
  }

  Console.print(outcome)
  Log.line("{problem.start.size} settings took {Clock.monotonic() - began}")
  0
}

fn usage() -> u8 {
  Log.line("usage: bench SCENARIO SIZE [SPACING], with a scenario that bench/main.stet names")
  2
}
