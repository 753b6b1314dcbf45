fn leeways_of(pairs: [(Depth, Depth)]) -> List<Leeway> {
  pairs.map(((a, b)) => Leeway { least: min(a, b), most: max(a, b) })
}

test "runs are long and deep, and pass over what can't move as far" {
  expect split(leeways_of([(0, 9), (1, 5), (0, 4), (3, 6), (5, 7), (0, 1), (0, 0), (2, 2), (0, 9)]))
    == [
      Run { skip: 0, length: 4, depth: 4 },
      Run { skip: 0, length: 1, depth: 7 },
      Run { skip: 2, length: 2, depth: 2 },
    ]

  expect split(leeways_of([(0, 3), (0, 0)])) == []
}

test "every place gets a depth within its leeway" (pairs: List<(Depth, Depth)>) {
  leeways = leeways_of(pairs)
  var depths = List<Int>()
  for run in split(leeways) {
    depths.grow_by(run.skip, 0)
    depths.grow_by(run.length, run.depth)
  }

  depths.grow_to(leeways.size, 0)
  expect depths.size == leeways.size
  for at, leeway in leeways { expect leeway.least <= depths[at] <= leeway.most }
}
