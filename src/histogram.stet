// Histograms of clock periods. A bucket is named by its lower edge, which is a multiple of the
// histogram's width, and only the populated buckets are stored.
must not panic

pub type Picoseconds = Int where it >= 0
pub type Width = Int where it >= 1
pub type Count = Int where it >= 0
pub type Bucket = MapEntry<Picoseconds, Count>

pub type Histogram {
  pub readonly width: Width,
  pub readonly counts: Map<Picoseconds, Count> = Map(),
  pub readonly total: Count = 0,
}
  claim every edge, count in @counts { edge % @width == 0 and count > 0 }
  claim @total == @counts.values().sum()

// Whether there's a bucket at `edge` in a histogram of this width, and `period` falls in it.
pub spec fn bucket_contains(edge: Int, width: Width, period: Int) -> Bool {
  edge % width == 0 and edge <= period < edge + width
}

pub spec fn Histogram.count_at(self, edge: Int) -> Int {
  if edge < 0 { 0 } else { @counts.get(edge) else 0 }
}

// The total of the buckets whose lower edges fall in the bucket at `edge` of another width.
pub spec fn Histogram.count_within(self, edge: Int, width: Width) -> Int {
  claim 0 <= result <= @total

  sum_within(@counts.entry_list(), edge, width)
}

spec fn sum_within(buckets: [Bucket], edge: Int, width: Width) -> Int {
  buckets.sum(bucket => if bucket_contains(edge, width, bucket.key) { bucket.value } else { 0 })
}

pub fn bucket_edge(period: Picoseconds, width: Width) -> Picoseconds {
  claim every edge: Int { bucket_contains(edge, width, period) == (edge == result) }

  period - period % width
}

pub fn Histogram.new(width: Width) -> Histogram { Histogram { width } }

pub fn Histogram.has_room_for(self, count: Count) -> Bool { count <= Int.max_value() - @total }

// Counts `count` more periods of this length.
pub fn Histogram.record(edit self, period: Picoseconds, count: Count) {
  proved require @has_room_for(count)
  claim @width == old @width and @total == old @total + count
  claim every edge: Int {
    @count_at(edge)
      == (old self).count_at(edge) + if bucket_contains(edge, @width, period) { count } else { 0 }
  }

  if count == 0 { return }
  @counts.get_or_insert(bucket_edge(period, @width), 0) += count
  @total += count
}

pub fn Histogram.rebinned(self, width: Width) -> Histogram {
  proved require width >= @width or @total == 0
  claim result.width == width and result.total == @total
  claim every edge: Int { result.count_at(edge) == @count_within(edge, width) }

  var coarser = Histogram(width)
  buckets = @counts.entry_list()
  for at, bucket in buckets {
    invariant coarser.width == width and coarser.total == buckets[..at].sum(each => each.value)
    invariant every edge: Int {
      coarser.count_at(edge) == sum_within(buckets[..at], edge, width)
    }

    coarser.record(bucket.key, bucket.value)
  }

  coarser
}

pub fn Histogram.add(edit self, other: Histogram) {
  proved require other.width == @width and @has_room_for(other.total)
  claim @width == old @width and @total == old @total + other.total
  claim every edge: Int {
    @count_at(edge) == (old self).count_at(edge) + other.count_at(edge)
  }

  buckets = other.counts.entry_list()
  for at, bucket in buckets {
    invariant @width == old @width and @total == old @total + buckets[..at].sum(each => each.value)
    invariant every edge: Int {
      @count_at(edge) == (old self).count_at(edge) + sum_at(buckets[..at], edge)
    }

    @record(bucket.key, bucket.value)
  }
}

// Takes out a histogram that was added earlier.
pub fn Histogram.subtract(edit self, other: Histogram) {
  proved require every edge: Int { other.count_at(edge) <= @count_at(edge) }
  claim @width == old @width and @total == old @total - other.total
  claim every edge: Int {
    @count_at(edge) == (old self).count_at(edge) - other.count_at(edge)
  }

  buckets = other.counts.entry_list()
  for at, bucket in buckets {
    invariant @width == old @width and @total == old @total - buckets[..at].sum(each => each.value)
    invariant every edge: Int {
      @count_at(edge) == (old self).count_at(edge) - sum_at(buckets[..at], edge)
    }

    @remove(bucket.key, bucket.value)
  }
}

fn Histogram.remove(edit self, from: Picoseconds, count: Count) {
  proved require 0 < count <= @count_at(from)
  claim @width == old @width and @total == old @total - count
  claim every edge: Int {
    @count_at(edge) == (old self).count_at(edge) - if edge == from { count } else { 0 }
  }

  left = @counts[from] - count
  if left == 0 { @counts.swap_remove(from) } else { @counts[from] = left }
  @total -= count
}

spec fn sum_at(buckets: [Bucket], edge: Int) -> Int {
  buckets.sum(bucket => if bucket.key == edge { bucket.value } else { 0 })
}

// The lower edges of the lowest and the highest populated buckets.
pub data Extent { lowest: Picoseconds, highest: Picoseconds }

pub spec fn Histogram.has_extent(self, found: Extent?) -> Bool {
  extent = found else return @counts.is_empty()
  @counts.has(extent.lowest)
    and @counts.has(extent.highest)
    and every edge, _ in @counts { extent.lowest <= edge <= extent.highest }
}

pub fn Histogram.extent(self) -> Extent? {
  claim @has_extent(result)

  edges = @counts.keys()
  Extent { lowest: try edges.min(), highest: try edges.max() }
}

// The shortest and the longest period that the populated buckets could hold.
pub data Spread { min: Picoseconds, max: Picoseconds }

pub fn Spread.span(self) -> Int { @max - @min }

// The longest period that the bucket at `edge` could hold.
pub spec fn Histogram.top_of(self, edge: Int) -> Int { min(edge + @width - 1, Int.max_value()) }

pub spec fn Histogram.has_spread(self, found: Spread?) -> Bool {
  spread = found else return @counts.is_empty()
  @counts.has(spread.min)
    and (any edge, _ in @counts { @top_of(edge) == spread.max })
    and every edge, _ in @counts { spread.min <= edge and @top_of(edge) <= spread.max }
}

// `width` is that of the histogram that has this extent.
pub fn Extent.spread(self, width: Width) -> Spread {
  Spread { min: @lowest, max: @highest.saturating_add(width - 1) }
}
