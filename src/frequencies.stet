// A list of frequencies that can quickly count those in a band, within any stretch of the list.
//
// A short stretch is scanned. Scanning a long one for every spot would take quadratic time in a
// crowded window, so the list also keeps sorted copies of its parts, which a binary search can
// count. They're laid out as in a Fenwick tree: a run ends at each block, and run n, counting from
// 1, is as many blocks long as the largest power of two that divides n. So a few runs make up any
// whole number of blocks at the start of the list.
must not panic

const block_size = 512

// At about this size, a scan and the searches take the same time.
const longest_scan = 2 * block_size

pub type Frequencies { pub readonly values: List<u64>, runs: List<List<u64>> }
  claim @runs.size == @values.size / block_size
  claim every block, run in @runs { is_run(run, @values, (block + 1) * block_size) }

// Whether `run` is a sorted copy of some whole blocks that stop at `end`.
spec fn is_run(run: [u64], values: [u64], end: Int) -> Bool {
  0 < run.size <= end <= values.size
    and run.size % block_size == 0
    and run.sorted((a, b) => a < b)
    and is_permutation(run, values[end - run.size..end])
}

pub fn Frequencies.new(take values: List<u64>) -> Frequencies {
  claim result.values == old values

  var runs = List<List<u64>>()
  for number in 1..values.size / block_size + 1 {
    blocks = number & -number
    runs.push(values[(number - blocks) * block_size..number * block_size].sorted())
  }

  Frequencies { values, runs }
}

// Counts the values from position `first` up to `end` that are in the band from `low` to `high`.
pub fn Frequencies.count(self, first: Size, end: Size, low: u64, high: u64) -> Size {
  require first <= end <= @values.size, low <= high
  claim result == in_band(@values[first..end], low, high)

  if end - first <= longest_scan { return scan(@values[first..end], low, high) }
  @count_before(end, low, high) - @count_before(first, low, high)
}

pub spec fn in_band(values: [u64], low: u64, high: u64) -> Int {
  values.count(value => low <= value <= high)
}

fn Frequencies.count_before(self, end: Size, low: u64, high: u64) -> Size {
  require end <= @values.size, low <= high
  claim result == in_band(@values[..end], low, high)
  claim terminates

  var blocks: Size = end / block_size
  var count = scan(@values[blocks * block_size..end], low, high)
  while blocks > 0 {
    invariant count == in_band(@values[blocks * block_size..end], low, high)

    run = @runs[blocks - 1]
    proof run_extends_count(run, @values, blocks * block_size, end, low, high)
    count += search(run, low, high)
    blocks -= run.size / block_size
  }

  count
}

simd fn scan(values: [u64], low: u64, high: u64) -> Size {
  claim result == in_band(values, low, high)

  var count: Size = 0
  for value in values { count += Int((low <= value) & (value <= high)) }
  count
}

fn search(run: [u64], low: u64, high: u64) -> Size {
  proved require run.sorted((a, b) => a < b) and low <= high
  claim result == in_band(run, low, high) and result <= run.size

  run.partition_point(value => value <= high) - run.partition_point(value => value < low)
}

// A run counts the same as the values that it was copied from.
proof fn run_extends_count(run: [u64], values: [u64], from: Int, end: Int, low: u64, high: u64) {
  require is_run(run, values, from), from <= end <= values.size
  claim in_band(values[from - run.size..end], low, high)
    == in_band(run, low, high) + in_band(values[from..end], low, high)
}
