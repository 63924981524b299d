test "every start of a pack is balanced" (seed: u64) {
  width = each(2..=6)
  var rng = random.new(seed), uses = List.filled(width, 0)
  for at in deal(20, width, edit rng) {
    uses[at] += 1
    expect uses.all(count => uses.all(other => count - other <= 1))
  }
}

test "the answers don't go around in a fixed order" {
  var rng = random.new(1)
  answers = deal(200, 3, edit rng)
  var orders = Set<List<Size>>()
  for turn in answers[..198].chunks(3) { orders.add(turn) }
  expect orders.size == 6
}
