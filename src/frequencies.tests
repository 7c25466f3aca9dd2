import random

fn values_below(limit: Int, size: Size, seed: u64) -> List<u64> {
  var rng = random.new(seed)
  List.filled_by(size, _ => u64(rng.below(limit)))
}

test "runs grow as in a Fenwick tree" {
  runs = Frequencies(values_below(9, 8 * block_size + 1, 0)).runs
  expect runs.map(run => run.size / block_size) == [1, 2, 1, 4, 1, 2, 1, 8]
}

test "stretches that start and stop around the edges of blocks are counted exactly" {
  values = values_below(9, 7 * block_size + 1, 1)
  frequencies = Frequencies(values)
  edges =
    [0, 1, 2, 3, 7].flat_map(n => [max(n * block_size - 1, 0), n * block_size, n * block_size + 1])
  for first in edges {
    for end in edges.filter(edge => edge >= first) {
      expect frequencies.count(first, end, 3, 5) == values[first..end].count(v => 3 <= v <= 5)
    }
  }
}

test "any stretch and band are counted exactly" (seed: u64, a: u8, b: u8, low: u8, width: u8) {
  values = values_below(256, 256 * 13, seed)
  (first, end) = (Int(min(a, b)) * 13, Int(max(a, b)) * 13)
  high = u64(low) + width
  expect Frequencies(values).count(first, end, low, high)
    == values[first..end].count(value => low <= value <= high)
}
