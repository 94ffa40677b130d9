// Splits a problem into parts that can be searched separately. Their costs then add, where in one
// search they would multiply.

import graph { UnionFind }
import ../problem { Problem }
import ../rule { Rule }

// Two settings are in the same part if a rule reads both. A setting with no permit never changes,
// so it joins nothing, and each part that reads it gets a copy. Parts with nothing to do are left
// out.
pub fn split(problem: Problem) -> List<Problem> {
  numbers = part_numbers(problem)
  var parts = Map<Size, Problem>()
  for name, _ in problem.start {
    edit part = parts.get_or_insert_by(numbers[problem.index_of(name)], () => {
      Problem { start: Map(), target: Map(), permits: Map(), rules: [] }
    })

    add_setting(edit part, problem, name)
  }

  for rule in problem.rules {
    member = changeable_settings(problem, rule).first() else continue
    edit part = parts[numbers[member]]
    part.rules.push(rule)
    for name in rule.settings {
      if not part.start.has(name) { add_setting(edit part, problem, name) }
    }
  }

  parts.retain((_, part) => part.start != part.target)
  parts.values()
}

// Returns a number for each setting's part. It's the position of one of the settings in that part.
pub fn part_numbers(problem: Problem) -> List<Size> {
  var joined = UnionFind.new()
  for rule in problem.rules {
    settings = changeable_settings(problem, rule)
    for setting in settings { _ = joined.union(settings[0], setting) }
  }

  List.filled_by(problem.start.size, setting => joined.find(setting))
}

fn changeable_settings(problem: Problem, rule: Rule) -> List<Size> {
  rule.settings.filter(name => problem.permits.has(name)).map(name => problem.index_of(name))
}

fn add_setting(edit part: Problem, whole: Problem, name: Str) {
  part.start[name] = whole.start[name]
  part.target[name] = whole.target[name]
  if whole.permits.get(name) is some(permit) { part.permits[name] = permit }
}
