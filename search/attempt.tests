import ../bench/scenarios { hopeless_count, separate_services }

test "hard parts leave the others their share of the short search, and keep within their own" {
  parts = List.filled(9, hopeless_count(20)) + [separate_services(1)]
  (routes, spent) = shortest_routes(parts, 1_000_000)
  expect routes[9]?.is_known_shortest == true
  expect 900_000 <= spent <= 1_000_000
}
