// Which rules read each setting of a problem.
//
// Settings are numbered in the order of the problem's start, and rules in their own order.

import ./problem { Problem }

// A rule that reads a setting, and the setting's place in that rule's view.
pub data Reader { rule: Size, slot: Size }

// Returns a list for each setting, in which rules that read fewer settings come first.
pub fn of(problem: Problem) -> List<List<Reader>> {
  var readers = List.filled(problem.start.size, List<Reader>())
  for index, rule in problem.rules {
    for slot, name in rule.settings {
      readers[problem.index_of(name)].push(Reader { rule: index, slot })
    }
  }

  for edit some_readers in readers { some_readers.sort_by(reader => rank(problem, reader.rule)) }
  readers
}

// Takes one setting's readers. Returns its place in the rule's view, if the rule is among them.
pub fn slot_of(problem: Problem, readers: [Reader], rule: Size) -> Size? {
  at = readers.partition_point(reader => rank(problem, reader.rule) < rank(problem, rule))
  reader = try readers.get(at)
  if reader.rule == rule { reader.slot } else { none }
}

fn rank(problem: Problem, rule: Size) -> (Size, Size) { (problem.rules[rule].settings.size, rule) }
