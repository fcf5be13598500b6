import ./samples { flow_of }

const two_ways = `
  start { menu "a" {
    press 1 { menu "b" { press 2 { include end } } }
    press 3 { include end }
  } }
  piece end { hangup }
  `

test "a route is the shortest one" {
  flow = flow_of(two_ways)
  route = Search(flow, 0, [flow.start], true).route_to(flow.pieces["end"])
  expect route.origin == flow.start and route.hops.map(hop => hop.button) == [:three, none]
}

test "a silent caller doesn't get past a key" {
  flow = flow_of(two_ways)
  expect not Search(flow, 0, [flow.start], false).reaches(flow.pieces["end"])
}
