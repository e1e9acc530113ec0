test "each bin gets its items from all of the senders, in order" (items: List<u8>) {
  senders = map_batches(items.size, (start, end) => sort(items[start..end], 4, n => Int(n % 4)))
  for bin in 0..4 {
    expect collect(senders, bin) == items.filter(n => Int(n % 4) == bin)
  }

  var all = copy items
  collect_all(senders, 4, edit all)
  expect all == items.sorted_by(n => n % 4)
}

test "a list of any size has at most 512 parts" (count: Size) { expect part_count(count) <= 512 }
