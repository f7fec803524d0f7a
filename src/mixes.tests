test "two shelves make each mix once" {
  mixes = all([[100], [7, 64]], 1000)
  expect mixes.size == 1 + 2 + 3 + 4 + 5
  expect Set.of(mixes.map(mix => mix.shelves)).size == mixes.size

  mix = mixes.first_where(mix => mix.shelves == [0, 1, 1]) else panic("it's missing")
  expect mix.totals.list() == [114, 171, 228]
  expect mix.splits.map(split => (split.shelf, mixes[split.rest].shelves))
    == [(0, [1, 1]), (1, [0, 1])]
}

test "no shelves make only the empty mix" { expect all([], 100).size == 1 }

type Short = Int where 1 <= it <= 300

test "shifting words gives the same totals as adding" (
  totals: List<u8>,
  lengths: List<Short>,
  longest: Short,
) {
  found = sums(
    BitSet.of(totals.map(total => Size(total))),
    lengths.map(length => Length(length)),
    longest,
  )
  for sum in 0..=longest {
    expect found.has(sum) == totals.any(total => lengths.any(length => length + total == sum))
  }
}
