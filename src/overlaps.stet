// Chooses where to use short forms in a text, when the places where they could go overlap. The
// savings and the misses each say what a place gains.
part proofs/overlaps

import ./book { Book }
import ./words

// Typing `short` in place of the text's characters from `start` up to `end`, which takes `gain`
// fewer keys.
pub data Use { start: Size, end: Size, short: Text, gain: Int } where start < end

// The short form would be a whole word there, a key follows to expand it, and it gives the text's
// own characters, capitals aside.
pub spec fn Use.works(self, chars: [Char], book: Book) -> Bool {
  words.stands_alone(chars, @start, @end)
    and @end < chars.size
    and book.long_forms.get(@short) is some(long)
    and words.fold(chars[@start..@end]) == words.fold(long.char_list())
}

pub spec fn are_apart(uses: [Use]) -> Bool {
  every later in 0..uses.size {
    every earlier in 0..later { uses[earlier].end < uses[later].start }
  }
}

pub spec fn is_in_order(uses: [Use]) -> Bool {
  every later in 0..uses.size {
    every earlier in 0..later { uses[earlier].start <= uses[later].start }
  }
}

pub spec fn total_gain(uses: [Use]) -> Int { uses.sum(use => use.gain) }

// Picks the uses that gain the most without overlapping, from ones that are in order of their
// start.
pub fn choose(possible: [Use]) -> List<Use> {
  proved require is_in_order(possible)
  claim are_apart(result) and every use in result { possible.has(use) }
  claim every other: List<Use> {
    if are_apart(other) and every use in other { possible.has(use) } {
      total_gain(other) <= total_gain(result)
    }
  }

  // `best[i]` is the most that can be gained from `possible[i..]`.
  var best = List.filled(possible.size + 1, 0)
  for i, use in reverse possible {
    // For the reader: this is what `none_gains_more` needs of the finished table.
    invariant is_table(best, possible, i)

    next = possible.partition_point(other => other.start <= use.end)
    best[i] = max(best[i + 1], use.gain + best[next])
  }

  prove every other: List<Use> {
    if are_apart(other) and every use in other { possible.has(use) } {
      total_gain(other) <= best[0]
    }
  } by {
    none_gains_more(best, possible, 0, other)
  }

  var chosen = List<Use>(), free_from = 0
  spec var resume_at = 0
  for i, use in possible {
    invariant every taken in chosen { taken.end < free_from and possible.has(taken) }
    invariant every k, other in possible { (k < resume_at) == (other.start < free_from) }
    invariant total_gain(chosen) + best[max(i, resume_at)] == best[0]

    if use.start >= free_from and best[i] > best[i + 1] {
      chosen.push(use)
      free_from = use.end + 1
      spec resume_at = first_after(use, possible)
    }
  }

  chosen
}
