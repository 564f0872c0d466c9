type Width = Int where 0 <= it <= 4
type Small = Size where it <= 30

test "the batches are small, and have every situation once and in order" (
  lows: [i8; 3],
  widths: [Width; 3],
  most_listed: Small,
) {
  inputs =
    List.filled_by(3, at => Input { name: "n", low: lows[at], high: Int(lows[at]) + widths[at] })
  var batches = Batches.new(inputs, most_listed), found = List<Situation>()
  while batches.next() is some(batch) {
    expect 1 <= batch.size <= max(most_listed, 1)
    found.append(batch)
  }

  expect found == situations.combinations(inputs)
}

test "the first batch of the widest range comes at once" {
  var batches = Batches.new([Input { name: "n", low: Int.min_value(), high: Int.max_value() }])
  batch = try batches.next()
  expect batch.size == 16_384 and batch[0] == [Int.min_value()]
}
