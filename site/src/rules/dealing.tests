test "a row's stands are at least a meter apart, in whatever order the places were listed" {
  expect rows([520, 450, -100, 550], 2).sorted()
    == [[-100, 450], [-100, 520], [-100, 550], [450, 550]]
  expect rows([520, 450, -100, 550], 3) == [[-100, 450, 550]]
  expect rows([450, 549], 2).is_empty()
}

test room {
  []                              => 0
  [450, 520]                      => 1
  [450, 550]                      => 2
  [0, 60, 120, 180, 240, 300]     => 3
  [2900, 0, -500, 900, 450, 1200] => 6
}

// These are near enough together that some are under a meter apart.
type Near = Int where 0 <= it <= 12
type Crowd = List<Near> where it.size <= 6

test "the rows are just those that a plain model finds" (crowd: Crowd) {
  places: List<Place> = Set.of(crowd).map(near => Place(near * 50 - 100))
  var expected = List<List<Place>>()
  for chosen in 0..1 << places.size {
    var row = List<Place>()
    for index, place in places {
      if (chosen >> index) & 1 == 1 { row.push(place) }
    }

    if row.all(a => row.all(b => a == b or (Int(a) - b).abs() >= 100)) {
      expected.push(row.sorted())
    }
  }

  for stands in 0..=7 {
    expect rows(places, stands).sorted() == expected.filter(row => row.size == stands).sorted()
  }

  expect room(places) == expected.map(row => row.size).max()
}

test "a few lamps are dealt in every way, the evenest first" {
  expect loads([0, 900], 4, 900) == [[2, 2], [1, 3], [3, 1]]
  expect loads([0, 450, 900], 5, 900).size == 6 and loads([0, 900], 10, 900).size == 9
}

test "many lamps are dealt evenly, nearly so, and by the share of the stage that's nearest" {
  // The left stand is the nearer for a sixth of the stage.
  expect loads([-100, 500], 12, 1200) == [[6, 6], [5, 7], [2, 10]]
}

test "each deal uses every lamp and stand, and the first loads no stand more than it must" (
  places: List<Place>,
  count: LampCount,
) {
  row = places[..min(places.size, 6)].sorted()
  if not 1 <= row.size <= count { return }
  ways = loads(row, count, 900)
  expect ways.all(way => way.size == row.size and way.sum() == count and not way.has(0))
  expect ways[0].max() == Int(count).ceil_div(row.size)
}
