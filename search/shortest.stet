// Looks for the route with the fewest changes, by an A* search from each end.
//
// A direct move leaves a node's bound as it was, and any other raises it. So every order of direct
// changes is tried before a temporary value is built on.

import ../plans { NoPlan }
import ./domain { Direction, Distance }
import ./search {
  OutOfEffort, Route, Search, effort_per_entry, effort_per_move, effort_per_setting,
}
import ./tree { root }

// No route through the node is shorter than bound.
data Entry { bound: Distance, depth: Size, node: Size }

fn comes_first(a: Entry, b: Entry) -> Bool {
  (a.bound, b.depth, a.node) < (b.bound, a.depth, b.node)
}

// If the effort runs out, this settles for the best route so far.
pub fn find(edit search: Search) -> Route fails NoPlan | OutOfEffort {
  // Once the two ends have met, the caller gets a route.
  claim if fails { search.meeting is none }

  find_shortest(edit search) catch e {
    search.route(search.meeting else fail e, is_known_shortest: false)
  }
}

fn find_shortest(edit search: Search) -> Route {
  var queues =
    Direction.all.map(direction => { Heap.of([entry_for(search, direction, root)], comes_first) })

  loop {
    for direction in Direction.all {
      edit queue = queues[Int(direction)]
      next = queue.pop(comes_first)
      if search.meeting is some(meeting)
          and (next is not some(entry) or meeting.length <= entry.bound) {
        return search.route(meeting, is_known_shortest: true)
      }

      entry = next else fail NoPlan.impossible(search.tree(direction).obstacles())
      expand(edit search, direction, entry.node, edit queue)
    }
  }
}

fn expand(edit search: Search, direction: Direction, index: Size, edit queue: Heap<Entry>) {
  // A shorter way to this configuration may have been found since it was queued.
  if search.tree(direction).find(search.tree(direction).nodes[index].fingerprint) != index {
    return
  }

  search.tree(direction).go_to(index)
  for setting in 0..search.tree(direction).domains.size {
    search.charge(direction, effort_per_setting)
    moves = search.moves(direction, setting) else fail OutOfEffort {}
    for move in moves {
      search.charge(direction, effort_per_move)
      tree = search.tree(direction)
      node = tree.child(move)
      if tree.find(node.fingerprint) is some(known) and tree.nodes[known].depth <= node.depth {
        continue
      }

      child = search.add(direction, node) else continue
      search.charge(direction, effort_per_entry)
      queue.push(entry_for(search, direction, child), comes_first)
    }
  }
}

fn entry_for(search: Search, direction: Direction, index: Size) -> Entry {
  node = search.tree(direction).nodes[index]
  Entry { bound: node.depth + node.remaining, depth: node.depth, node: index }
}
