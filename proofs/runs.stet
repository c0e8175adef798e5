// A lemma about sorting a list by a key and cutting it into runs, as a barrier does with its
// notices.

// Whether the items are in the order of their keys, and those with the same key in that of `rank`.
pub spec fn are_ranked<T: Exact>(items: [T], key: fn(T) -> Int, rank: fn(T) -> Int) -> Bool {
  every j in 0..items.size {
    every i in 0..j {
      key(items[i]) < key(items[j])
        or (key(items[i]) == key(items[j]) and rank(items[i]) < rank(items[j]))
    }
  }
}

// Each key gets one run, which has all of the items with that key, in order.
pub proof fn one_run_for_each_key<T: Exact>(items: [T], key: fn(T) -> Int, rank: fn(T) -> Int) {
  spec runs = items.chunks_by(key)

  require are_ranked(items, key, rank)
  decreases items.size

  claim every run in runs {
    every j, item in run {
      key(item) == key(run[0])
        and (any other in items { identical(other, item) })
        and every i in 0..j { rank(run[i]) < rank(item) }
    }
  }

  claim every j in 0..runs.size {
    every i in 0..j { key(runs[i][0]) < key(runs[j][0]) }
  }

  claim every item in items {
    any run in runs {
      any other in run { identical(other, item) }
    }
  }

  if items.size > 0 {
    end = runs[0].size
    one_run_for_each_key(items[end..], key, rank)
  }
}
