// Moves items between the parts of a long list, on all cores.
//
// A thread can only write to its own part. So each first sorts what it has to send into bins, one
// for each part, and then each part collects its bin from all of the senders.
import parallel

// Returns log2 of how many of these items go in a part. A part's work should stay in a core's
// cache, but more than 512 bins would be slow to fill.
pub fn part_shift(count: Size) -> Int {
  width = u64(count).bit_width()
  max(width / 2 + 1, width - 9)
}

pub fn part_count(count: Size) -> Size { count.ceil_div(1 << part_shift(count)) }

// Cuts `0..count` into at most 64 batches, and returns `work(start, end)` for each.
pub inline fn map_batches<U>(count: Size, work: pure fn(Size, Size) -> U) -> List<U> {
  size = count / 64 + 8
  parallel.filled_by(count.ceil_div(size), k => work(k * size, min(count, (k + 1) * size)))
}

pub type Bins<T> { pub readonly items: List<T>, starts: List<u32> }
  claim every k in 1..@starts.size { @starts[k - 1] <= @starts[k] <= @items.size }

pub spec fn Bins.count<T: Plain>(self) -> Int { @starts.size - 2 }

// The items of each bin stay in their order.
pub inline fn sort<T: Plain>(items: [T], bin_count: Size, bin_of: pure fn(T) -> Size) -> Bins<T> {
  require items.size <= u32.max_value()
  claim result.count() == bin_count and result.items.size == items.size
  claim every item in result.items { items.has(item) }

  var starts = List.filled(bin_count + 2, u32(0)), sorted = copy items
  for i, item in items {
    invariant every k in 0..starts.size { starts[k] == items[..i].count(x => bin_of(x) == k - 2) }

    starts[bin_of(item) + 2] += 1
  }

  prove every k in 0..starts.size { starts[..k + 1].sum() == items.count(x => bin_of(x) < k - 1) }
  prove starts.sum() <= items.size by { prove starts[..starts.size] == starts }
  accumulate(edit starts)
  prove every k in 0..starts.size { starts[k] == items.count(x => bin_of(x) < k - 1) }
  for i, item in items {
    invariant every k in 0..starts.size {
      starts[k] == items.count(x => bin_of(x) < k - 1) + items[..i].count(x => bin_of(x) == k - 1)
    }

    invariant every x in sorted { items.has(x) }

    bin = bin_of(item)
    prove items[..i].count(x => bin_of(x) == bin) < items.count(x => bin_of(x) == bin)
    prove items.count(x => bin_of(x) < bin) + items.count(x => bin_of(x) == bin) <= items.size
    edit next = starts[bin + 1]
    sorted[next] = item
    next += 1
  }

  Bins { items: sorted, starts }
}

// Replaces each count with the total so far.
pub fn accumulate(edit counts: [u32]) {
  claim every k in 0..counts.size { counts[k] == (old counts)[..k + 1].sum() }

  var total = u32(0)
  for k, edit count in counts {
    invariant total == (old counts)[..k].sum()

    prove (old counts)[..k + 1].sum() <= (old counts).sum()

    total += count
    count = total
  }
}

pub inline fn Bins.get<T: Plain>(self, bin: Size) -> [T] { @items[@starts[bin]..@starts[bin + 1]] }

// Returns what each sender has in this bin, in the senders' order.
pub fn collect<T: Plain>(senders: [Bins<T>], bin: Size) -> List<T> {
  claim result.size <= senders.sum(sender => sender.items.size)
  claim every item in result { senders.any(sender => sender.items.has(item)) }

  var items = List<T>(), size = 0
  for i, sender in senders {
    invariant 0
      <= size
      <= senders[..i].sum(one => one.items.size)
      <= senders.sum(one => one.items.size)

    size += sender.get(bin).size
  }

  items.reserve_exact(size)
  for i, sender in senders {
    invariant items.size
      <= senders[..i].sum(one => one.items.size)
      <= senders.sum(one => one.items.size)

    items.extend(sender.get(bin))
  }

  items
}

// Returns where each of these sizes would start if they were laid end to end, and then their total.
pub fn bounds(count: Size, size_of: fn(Size) -> Int) -> List<Int> {
  var starts: List<Int> = [0]
  for k in 0..count { starts.push(starts[k] + size_of(k)) }
  starts
}

// The same, for what the senders have in each bin.
pub fn bin_bounds<T: Plain>(senders: [Bins<T>], bin_count: Size) -> List<Int> {
  bounds(bin_count, bin => senders.sum(sender => sender.get(bin).size))
}

// Fills `items` with all that the senders have, one bin after another.
pub fn collect_all<T: Plain>(senders: [Bins<T>], bin_count: Size, edit items: [T]) {
  parallel.parts(edit items, bin_bounds(senders, bin_count), (bin, edit part) => {
    var at = 0
    for sender in senders {
      sent = sender.get(bin)
      part[at..at + sent.size].copy_from(sent)
      at += sent.size
    }
  })
}
