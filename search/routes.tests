import ../bench/scenarios { hopeless_count, separate_services }

test "hard parts leave the others their share of the short search, and keep within their own" {
  parts = List.filled(9, hopeless_count(20)) + [separate_services(1)]
  var effort_left = 20_000_000
  routes = shortest_routes(parts, edit effort_left)
  expect routes[9]?.is_known_shortest == true
  expect 19_000_000 <= effort_left <= 19_100_000
}
