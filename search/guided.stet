// Looks for any route, in a problem that's too large for the shortest to be found.
//
// From each end it follows a guide: make a direct change if one is safe, and otherwise focus on one
// setting and clear its way with temporary changes. Where the guide leads nowhere, the search
// strays from it, as little as it can. It may try every move in the end, so it can also find
// that there's no route. If it goes on for long without progress, it tries errands.

import ../plans { NoPlan }
import ./domain { Direction, Distance }
import ./errands
import ./remedies { Remedy }
import ./search {
  OutOfEffort, Route, Search, effort_per_entry, effort_per_move, effort_per_setting,
}
import ./tree { Move, Tree, root }

// What to do from a node. `clear_way` holds the setting that's in focus.
type Task = advance | clear_way(Size) | stray

data Entry { rank: Rank, node: Size, task: Task }

data Rank {
  strays: Size,
  progress: Size,
  // What remained when the focus was chosen, so that clearing its way doesn't count against it.
  remaining_at_focus: Distance,
  // How far the focus's direct move is from being safe.
  shortfall: F64 = 0.0,
  remaining: Distance,
}

fn comes_first(a: Entry, b: Entry) -> Bool { a.order() < b.order() }

// Progress makes up for straying. Otherwise each new obstacle would send the search back to try
// every other way around the earlier ones.
fn Entry.order(self) -> (Int, Distance, F64, Distance, Int) {
  (@rank.strays - @rank.progress, @rank.remaining_at_focus, @rank.shortfall, @rank.remaining, @node)
}

type Side {
  direction: Direction,
  queue: Heap<Entry> = Heap(),
  ever_queued: Set<(Size, Task)> = Set(),
  // If a long range was only sampled, an empty queue doesn't show that there's no route.
  has_skipped_moves: Bool = false,
  // The latest node that had more progress than any before it, and no direct move to go on with.
  stall: Stall? = none,
  // Whether it took errands to get past the stall before, so that they're now tried at once.
  needs_errands: Bool = false,
  patience: Patience,
}

// since is the side's effort when it got there. It's none once errands have been tried.
data Stall { node: Size, progress: Size, since: Int? }

// How much effort a stall may take before errands are tried. The guide needs fewer changes than
// errands do, so it's worth some.
pub type Patience =
  // The effort that's left has to last for this many parts of the problem, including this one.
  | shared_among(Size)
  | zero

// A stall may take an eighth of the effort that's left for its own part of the problem.
const stall_share = 8

fn Patience.effort(self, search: Search) -> Int {
  match self {
    :shared_among(parts) => search.effort_left() / parts / stall_share
    :zero => 0
  }
}

pub fn find(edit search: Search, patience: Patience = :shared_among(1)) -> Route
    fails NoPlan | OutOfEffort {
  // Once the two ends have met, the caller gets a route.
  claim if fails { search.meeting is none }
  claim if succeeds { not result.is_known_shortest }

  follow_guide(edit search, patience) catch e {
    search.route(search.meeting else fail e, is_known_shortest: false)
  }
}

fn follow_guide(edit search: Search, patience: Patience) -> Route {
  claim if succeeds { not result.is_known_shortest }

  var sides = Direction.all.map(direction => Side { direction, patience })
  for edit side in sides { _ = side.enqueue(edit search, root, :advance, strays: 0) }

  loop {
    if search.meeting is some(meeting) { return search.route(meeting, is_known_shortest: false) }

    // The side that has had less effort goes next, so that a costly one can't starve the other.
    direction = Direction.all
        .filter(each => not sides[Int(each)].is_spent())
        .min_by(each => search.effort_of(each))
      else fail OutOfEffort {}

    edit side = sides[Int(direction)]
    side.get_past_stall(edit search)
    entry =
      side.queue.pop(comes_first) else fail NoPlan.impossible(search.tree(direction).obstacles())
    search.tree(direction).go_to(entry.node)
    match entry.task {
      :advance => side.advance(edit search, entry.rank)
      :clear_way(focus) => side.clear_way(edit search, focus, entry.rank)
      :stray => side.stray(edit search, entry.rank)
    }
  }
}

fn Side.is_spent(self) -> Bool { @queue.is_empty() and @has_skipped_moves }

// Makes the first direct move that's safe, or else focuses on the first that's blocked.
fn Side.advance(edit self, edit search: Search, rank: Rank) {
  var focus: Size? = none, next: Size = 0
  while search.tree(@direction).first_direct_move_from(next) is some(move) {
    next = move.setting + 1
    node = @reach(edit search, move) else {
      focus = focus else move.setting
      continue
    }

    if @enqueue(edit search, node, :advance, rank.strays) { return }
  }

  setting = focus else return
  if @stall is not some(stall) or rank.progress > stall.progress {
    node = search.tree(@direction).current
    @stall = Stall { node, progress: rank.progress, since: search.effort_of(@direction) }
  }

  @clear_way(edit search, setting, rank)
}

// Tries errands from where the side stalled, if that was long enough ago.
fn Side.get_past_stall(edit self, edit search: Search) {
  stall = @stall else return
  since = stall.since else return
  patience = if @needs_errands { Patience.zero } else { @patience }
  if search.effort_of(@direction) - since < patience.effort(search) { return }

  @stall = Stall { ..stall, since: none }
  further = errands.make_progress(edit search, @direction, stall.node)
  @needs_errands = further is some(node) and @enqueue(edit search, node, :advance, strays: 0)
}

// Makes the focus's direct move if it's safe by now. Otherwise it makes moves that may help, and if
// those are all blocked, moves that may help them.
fn Side.clear_way(edit self, edit search: Search, focus: Size, rank: Rank) {
  wanted = search.tree(@direction).direct_move(focus) else {
    _ = @enqueue(edit search, search.tree(@direction).current, :advance, rank.strays)
    return
  }

  if @reach(edit search, wanted) is some(node) {
    _ = @enqueue(edit search, node, :advance, rank.strays)
    return
  }

  var blocked: List<Move> = [wanted], ever_blocked = Set.of([wanted]), has_helped = false
  while not has_helped and not blocked.is_empty() {
    for move in replace(edit blocked, []) {
      for remedy in remedies.find(edit search, @direction, move) {
        if @try_remedy(edit search, remedy, focus, rank) {
          has_helped = true
        } else if remedy.moves.first_where(each => not ever_blocked.has(each)) is some(best) {
          ever_blocked.add(best)
          blocked.push(best)
        }
      }
    }
  }
}

// Queues the remedy's best move that's safe, or if there's no telling which is best, all of them.
fn Side.try_remedy(
  edit self,
  edit search: Search,
  remedy: Remedy,
  focus: Size,
  rank: Rank,
) -> Bool {
  var has_queued = false
  for move in remedy.moves {
    node = @reach(edit search, move) else continue
    shortfall = search.tree(@direction).suppose(move, (edit tree) => shortfall_of(edit tree, focus))
    focused = Rank {
      ..rank_of(search.tree(@direction), node, rank.strays),
      remaining_at_focus: rank.remaining_at_focus,
      shortfall,
    }

    if @push(edit search, Entry { rank: focused, node, task: :clear_way(focus) }) {
      has_queued = true
      if not remedy.is_neutral { break }
    }
  }

  has_queued
}

fn shortfall_of(edit tree: Tree, focus: Size) -> F64 {
  wanted = tree.direct_move(focus) else return 0.0
  tree.suppose(wanted, (edit after) => {
    var total = 0.0
    for rule in after.broken_rules(focus) { total += after.shortfall(rule) }
    total
  })
}

// Queues every move, and every other choice of focus.
fn Side.stray(edit self, edit search: Search, rank: Rank) {
  for setting in 0..search.tree(@direction).domains.size {
    search.charge(@direction, effort_per_setting)
    moves = search.moves(@direction, setting) else {
      @has_skipped_moves = true
      search.sample_moves(@direction, setting).map(to => Move { setting, to })
    }

    for move in moves {
      node = @reach(edit search, move) else continue
      _ = @enqueue(edit search, node, :advance, rank.strays)
    }

    if search.tree(@direction).direct_move(setting) is not none {
      _ = @enqueue(edit search, search.tree(@direction).current, :clear_way(setting), rank.strays)
    }
  }
}

// Returns the node that a move from the current one leads to, or none if that breaks a rule.
fn Side.reach(self, edit search: Search, move: Move) -> Size? {
  search.charge(@direction, effort_per_move)
  child = search.tree(@direction).child(move)
  search.tree(@direction).find(child.fingerprint) else search.add(@direction, child)
}

fn Side.enqueue(edit self, edit search: Search, node: Size, task: Task, strays: Size) -> Bool {
  @push(edit search, Entry { rank: rank_of(search.tree(@direction), node, strays), node, task })
}

// Returns false if the entry's task has been queued for its node before. Any node that's queued can
// be strayed from, which is what makes the search complete.
fn Side.push(edit self, edit search: Search, entry: Entry) -> Bool {
  if not @ever_queued.add((entry.node, entry.task)) { return false }
  search.charge(@direction, effort_per_entry)
  @queue.push(entry, comes_first)
  if @ever_queued.add((entry.node, :stray)) {
    search.charge(@direction, effort_per_entry)
    rank = rank_of(search.tree(@direction), entry.node, entry.rank.strays + 1)
    @queue.push(Entry { rank, node: entry.node, task: :stray }, comes_first)
  }

  true
}

fn rank_of(tree: Tree, index: Size, strays: Size) -> Rank {
  node = tree.nodes[index]
  Rank {
    strays,
    progress: node.progress,
    remaining_at_focus: node.remaining,
    remaining: node.remaining,
  }
}
