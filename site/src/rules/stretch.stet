// Turns a yes or no for each spot of the actors' line into stretches that can be marked.

// The spots from `from` up to but not including `to`.
pub data Stretch { from: Size, to: Size }

pub fn Stretch.has(self, spot: Int) -> Bool { @from <= spot < @to }
pub fn Stretch.length(self) -> Int { Int(@to) - @from }

pub fn stretches_where(flags: [Bool]) -> List<Stretch> {
  claim every spot in 0..flags.size { flags[spot] == result.any(stretch => stretch.has(spot)) }
  claim every stretch in result { stretch.from < stretch.to <= flags.size }

  // They're in order, and none is split in two.
  claim every index in 1..result.size { result[index - 1].to < result[index].from }

  var found = List<Stretch>()
  for spot, is_set in flags {
    if not is_set { continue }
    if found.last() is some(last) and last.to == spot {
      found[found.size - 1].to = spot + 1
    } else {
      found.push(Stretch { from: spot, to: spot + 1 })
    }
  }

  found
}

expect stretches_where([]).is_empty()

expect stretches_where([true, true, false, true])
  == [Stretch { from: 0, to: 2 }, Stretch { from: 3, to: 4 }]
