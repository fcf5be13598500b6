import ./samples { flow_of }

const two_ways = `
  start { menu "a" {
    press 1 { menu "b" { press 2 { include end } } }
    press 3 { include end }
  } }
  piece end { hangup }
  `

test "a route is the shortest one" {
  flow = flow_of(two_ways)
  route = Search(flow, 0, [[flow.start]], true).route_to(flow.pieces["end"])
  expect route.origin == flow.start and route.hops.map(hop => hop.button) == [:three, none]
}

test "a silent caller doesn't get past a key" {
  flow = flow_of(two_ways)
  expect not Search(flow, 0, [[flow.start]], false).reaches(flow.pieces["end"], longest_call)
}

test "a step is put down to the youngest call that gets there, however long its route" {
  flow = flow_of(`
    start { fallback "v" }
    piece far { say "a" include near }
    piece near { say "b" include end }
    piece end { hangup }
    `)
  (far, near, end) = (flow.pieces["far"], flow.pieces["near"], flow.pieces["end"])
  search = Search(flow, 0, [[flow.start], [far], [near]], false)
  expect search.age_at(flow.start) == 0 and search.age_at(end) == 1
  expect search.route_to(end).origin == far

  // A call that's at a step already is preferred to one of the same age that has to get there.
  expect Search(flow, 0, [[far, near]], false).route_to(near).hops == []
}
