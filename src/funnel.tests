import ./goal { Step }

fn funnel_of(visits: [(u64, Size)]) -> Funnel {
  var funnel = Funnel([Step { page: "/cart" }, Step { page: "/thanks" }])
  for (visitor, steps_reached) in visits { funnel.count(visitor << 60, steps_reached) }
  funnel
}

test "merging two funnels is like counting their visits in one" {
  var merged = funnel_of([(1, 2), (2, 1), (3, 0)])
  merged.merge(funnel_of([(1, 2), (4, 2)]))
  expect merged.reached == [4, 3] and merged.conversions() == 3
  expect merged == funnel_of([(4, 2), (1, 2), (1, 2), (2, 1)])
}
