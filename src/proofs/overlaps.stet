// The lemmas behind the claims of overlaps.stet.
part of overlaps

// The index of the first one that could follow `use`.
spec fn first_after(use: Use, possible: [Use]) -> Int {
  claim 0 <= result <= possible.size
  claim if is_in_order(possible) {
    every k, other in possible { (k < result) == (other.start <= use.end) }
  }

  possible.find_where(other => other.start > use.end) else possible.size
}

// From `first` on, each entry of `best` is the better of taking that use and passing it over.
spec fn is_table(best: [Int], possible: [Use], first: Int) -> Bool {
  best.size == possible.size + 1
    and best[possible.size] == 0
    and every i in max(first, 0)..possible.size {
      best[i] == max(best[i + 1], possible[i].gain + best[first_after(possible[i], possible)])
    }
}

proof fn none_gains_more(best: [Int], possible: [Use], first: Int, other: [Use]) {
  require is_in_order(possible), is_table(best, possible, 0), 0 <= first <= possible.size
  require are_apart(other), every use in other { possible[first..].has(use) }
  claim total_gain(other) <= best[first]
  decreases possible.size - first

  if first == possible.size { return }
  if other.size > 0 and other[0] == possible[first] {
    none_gains_more(best, possible, first_after(possible[first], possible), other[1..])
  } else {
    none_gains_more(best, possible, first + 1, other)
  }
}
