// Percentiles of a histogram, by the nearest rank. They're never interpolated.
must not panic

import ./histogram { Bucket, Count, Histogram, Picoseconds }

// A share of the periods in thousandths, so the median is 500.
pub type Permille = Int where 1 <= it <= 1000

spec fn count_below(buckets: [Bucket], limit: Int) -> Int {
  buckets.sum(bucket => if bucket.key < limit { bucket.value } else { 0 })
}

// Whether `edge` is the lowest bucket by which that share of the periods has been counted.
spec fn is_percentile(histogram: Histogram, share: Permille, edge: Picoseconds) -> Bool {
  buckets = histogram.counts.entry_list()
  1000 * count_below(buckets, edge)
    < share * histogram.total
    <= 1000 * count_below(buckets, edge + 1)
}

pub spec fn are_percentiles(
  histogram: Histogram,
  shares: [Permille],
  found: List<Picoseconds>?,
) -> Bool {
  edges = found else return histogram.total == 0
  histogram.total > 0 and edges.size == shares.size and every at in 0..shares.size {
    histogram.count_at(edges[at]) > 0 and is_percentile(histogram, shares[at], edges[at])
  }
}

// Returns a percentile for each share, or none if the histogram is empty.
pub fn percentiles(histogram: Histogram, shares: [Permille]) -> List<Picoseconds>? {
  claim are_percentiles(histogram, shares, result)

  if histogram.total == 0 { return none }
  var ascending = histogram.counts.entry_list()
  ascending.sort_by_int(bucket => bucket.key)
  shares.map(share => edge_at_rank(ascending, nearest_rank(histogram.total, share)))
}

fn nearest_rank(total: Count, share: Permille) -> Count {
  claim 1000 * (result - 1) < share * total <= 1000 * result

  Int((i128(total) * share + 999) / 1000)
}

// Returns the bucket that holds the period at this rank. The shortest has rank 1.
fn edge_at_rank(ascending: [Bucket], rank: Count) -> Picoseconds {
  proved require 1 <= rank <= ascending.sum(bucket => bucket.value)
  proved require every i in 0..ascending.size, j in i..ascending.size {
    ascending[i].key <= ascending[j].key
  }

  claim any bucket in ascending { bucket.key == result }
  claim count_below(ascending, result) < rank <= count_below(ascending, result + 1)

  var at = 0, remaining = rank
  while remaining > ascending[at].value {
    invariant remaining >= 1 and remaining == rank - ascending[..at].sum(bucket => bucket.value)

    remaining -= ascending[at].value
    at += 1
  }

  ascending[at].key
}
