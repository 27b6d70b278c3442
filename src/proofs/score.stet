// The lemmas behind the claims of score.stet.
part of score

pub proof fn all_in_order(matches: [Match]) {
  require are_in_order(matches)
  claim every later in 0..matches.size {
    every earlier in 0..later { precedes(matches[earlier], matches[later]) }
  }
}

proof fn each_catches_one(matches: [Match], size: Int) {
  require are_in_order(matches) and every pair in matches { pair.cue < size }
  claim range_list(0, size).count(cue => matches.any(pair => pair.cue == cue)) == matches.size

  if matches.last() is some(last) {
    rest = matches[..matches.size - 1]
    all_in_order(matches)
    each_catches_one(rest, size)
    count_differs_at(
      range_list(0, size),
      last.cue,
      cue => matches.any(pair => pair.cue == cue),
      cue => rest.any(pair => pair.cue == cue),
    )
  }
}

proof fn count_between(start: Int, end: Int, size: Int) {
  require 0 <= start <= end <= size
  claim range_list(0, size).count(at => start <= at < end) == end - start

  if size > 0 {
    count_between(min(start, size - 1), min(end, size - 1), size - 1)
  }
}
