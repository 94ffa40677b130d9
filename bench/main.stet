// Times the package on one large problem, as in `bench upgrade 1000`.

import safesteps { NoPlan, plan }
import ./scenarios

fn main() -> u8 {
  [name, number] = Env.args() else return usage()
  size = Size.of(number.to_int() else return usage()) else return usage()
  problem = match name {
    "services" => scenarios.separate_services(size)
    "ramps" => scenarios.separate_ramps(size)
    "needs" => scenarios.shared_needs(size)
    "upgrade" => scenarios.rolling_upgrade(size)
    "swaps" => scenarios.address_swaps(size)
    "shift" => scenarios.load_shift(size)
    "borrow" => scenarios.borrowed_room(size)
    "regroup" => scenarios.regrouping(size)
    "rotate" => scenarios.rotation(size)
    "stuck" => scenarios.hopeless_rotation(size)
    "deadlock" => scenarios.hidden_deadlock(size)
    "hopeless" => scenarios.hopeless_count(size)
    "table" => scenarios.version_table(size)
    "prices" => scenarios.priced_pools(size)
    else => scenarios.padded(scenarios.Padding.from_name(name) else return usage(), size)
  }

  began = Clock.monotonic()
  outcome = {
    waves = plan(problem).waves
    "{waves.sum(wave => wave.size)} changes in {waves.size} waves"
  } catch NoPlan(reason) {
    "{reason}"
  }

  Console.print(outcome)
  Log.line("{problem.start.size} settings took {Clock.monotonic() - began}")
  0
}

fn usage() -> u8 {
  Log.line("usage: bench SCENARIO SIZE, with a scenario that bench/main.stet names")
  2
}
