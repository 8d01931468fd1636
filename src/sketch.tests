import siphash

// A sketch of the visitors numbered from `first` up to `end`.
fn sketch_of(first: Int, end: Int, seed: u8 = 0) -> Sketch {
  var sketch = Sketch()
  for visitor in first..end {
    sketch.add(siphash.siphash([seed; 16], u64(visitor).le_bytes()))
  }

  sketch
}

fn Sketch.visitors(self) -> Int { @estimate(at_most: 1 << 40).estimate }

test "a few visitors are counted exactly, however often they come" {
  count = each(0..=10)
  var sketch = sketch_of(0, count)
  for _ in 0..3 { sketch.merge(sketch_of(0, count)) }
  expect sketch.visitors() == count
}

test "at every size, estimates are unbiased and about as close as they say" {
  count = each(100, 256, 257, 1_000, 5_000, 10_000, 20_000, 200_000)
  errors =
    List.filled_by(40, seed => F64(sketch_of(0, count, u8(seed)).visitors()) / F64(count) - 1.0)
  expect (errors.sum() / 40.0).abs() < standard_error / 2.0
  expect (errors.sum(error => error * error) / 40.0).sqrt() < standard_error * 1.25
}

test "a merge is the sketch of the union, whether its parts are sparse or dense" {
  (left, right) = (each(0, 3, 200, 5_000), each(0, 3, 200, 5_000))
  var merged = sketch_of(0, left)
  merged.merge(sketch_of(left / 2, left / 2 + right))
  expect merged == sketch_of(0, max(left, left / 2 + right))
}

test "the extreme hashes fit" {
  var sketch = Sketch()
  for hash in [0, u64.max_value()] { sketch.add(hash) }
  expect sketch.visitors() == 2
}

test "an estimate is labeled, and stays within what's known" {
  expect json.encode(sketch_of(0, 9).estimate(at_most: 7))
    == `{"estimate":7,"standard_error":0.016}`
}

// The registers that one hash sets, each with its rank.
fn ranks_after(hash: u64) -> List<(Int, Int)> {
  var sketch = Sketch()
  sketch.add(hash)
  :sparse(ranks) = sketch.registers else panic("one register is few")
  ranks.map((register, rank) => (Int(register), Int(rank)))
}

// Saved sketches were made this way, and a new one has to merge with them.
test "a hash's register and rank never change" {
  expect ranks_after(0x0008_0000_0000_0000) == [(0, 1)]
  expect ranks_after(0xabc0_1234_0000_0000) == [(0xabc, 8)]
  expect ranks_after(0xfff0_0000_0000_0001) == [(4_095, 52)]
  expect ranks_after(0x0010_0000_0000_0000) == [(1, 53)]
}

test "an estimate is the same whether a sketch is stored sparse or dense" {
  sparse = sketch_of(0, each(0, 1, 100, 256))
  expect sparse.registers is :sparse(_)
  expect Sketch { registers: :dense(sparse.dense_ranks()) }.visitors() == sparse.visitors()
}
