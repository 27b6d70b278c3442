// Compares what was typed with what was said.
import ./speech { Cue }

// A word that isn't typed this soon after it's said is dropped.
pub const patience = 10s

// A word that the trainee has typed, and when she ended it.
pub data Caption { key: Text, at: Duration }

pub data Match { cue: Size, caption: Size }

spec fn is_earned(pair: Match, cues: [Cue], captions: [Caption]) -> Bool {
  pair.cue < cues.size
    and pair.caption < captions.size
    and cues[pair.cue].key == captions[pair.caption].key
    and cues[pair.cue].at <= captions[pair.caption].at <= cues[pair.cue].at + 10s
}

spec fn precedes(a: Match, b: Match) -> Bool { a.cue < b.cue and a.caption < b.caption }

// A match, and the link that comes before it in a chain of them.
type Link { pair: Match, previous: Size? }

spec fn are_chained(links: [Link]) -> Bool {
  every link in links {
    if link.previous is some(at) { at < links.size and precedes(links[at].pair, link.pair) }
  }
}

// Pairs as many captions with cues as possible, in order. Taking each word's first match instead
// would let one stray "the" skip over words that she then goes on to type.
//
// This is Hunt and Szymanski's longest common subsequence. `tails[n]` is the link that ends a chain
// of n + 1 matches at the earliest cue.
pub fn align(cues: [Cue], captions: [Caption]) -> List<Match> {
  claim every pair in result { is_earned(pair, cues, captions) }
  claim every i in 1..result.size { precedes(result[i - 1], result[i]) }

  var links = List<Link>(), tails = List<Size>()
  for index, caption in captions {
    // Every chain so far ends at an earlier caption, so this one can extend any of them.
    invariant every tail in tails { tail < links.size and links[tail].pair.caption < index }

    first = cues.partition_point(cue => cue.at + patience < caption.at)
    end = max(first, spoken_by(cues, caption.at))

    // Going backward keeps one caption from being used twice in a chain.
    for cue in reverse first..end {
      invariant are_chained(links) and every link in links { is_earned(link.pair, cues, captions) }
      invariant every tail in tails {
        tail < links.size
          and links[tail].pair.caption <= index
          and (links[tail].pair.caption < index or links[tail].pair.cue >= cue)
      }

      if not is_caption_of(caption, cues[cue]) { continue }
      var length = tails.size
      while length > 0 and links[tails[length - 1]].pair.cue >= cue { length -= 1 }
      if length < tails.size and links[tails[length]].pair.cue == cue { continue }

      previous = if length > 0 { tails[length - 1] } else { none }
      if length < tails.size { tails[length] = links.size } else { tails.push(links.size) }
      links.push(Link { pair: Match { cue, caption: index }, previous })
    }
  }

  chain_ending_at(links, tails.last())
}

fn is_caption_of(caption: Caption, cue: Cue) -> Bool {
  cue.key == caption.key and cue.at <= caption.at <= cue.at + patience
}

fn chain_ending_at(links: [Link], last: Size?) -> List<Match> {
  proved require are_chained(links)
  claim every pair in result {
    any link in links { link.pair == pair }
  }

  claim every i in 1..result.size { precedes(result[i - 1], result[i]) }

  var backward = List<Match>(), next = last
  while next is some(at) {
    invariant every i in 1..backward.size { precedes(backward[i], backward[i - 1]) }

    backward.push(links[at].pair)
    next = links[at].previous
  }

  backward.reversed()
}

pub fn spoken_by(cues: [Cue], now: Duration) -> Size { cues.partition_point(cue => cue.at <= now) }

// `delay` is how long the oldest waiting word has waited.
pub data Gauges { caught: Size, dropped: Size, waiting: Size, delay: Duration }

pub fn Gauges.read(cues: [Cue], matches: [Match], now: Duration) -> Gauges {
  // A word stops waiting when she catches it or a later one, or when its time is up.
  passed = if matches.last() is some(last) { last.cue + 1 } else { 0 }
  settled = max(passed, cues.partition_point(cue => cue.at + patience < now))
  waiting = spoken_by(cues, now) - settled
  Gauges {
    caught: matches.size,
    dropped: settled - matches.size,
    waiting,
    delay: if waiting > 0 { now - cues[settled].at } else { 0s },
  }
}

pub fn Gauges.settled(self) -> Size { @caught + @dropped }

pub fn Gauges.spoken(self) -> Size { @caught + @dropped + @waiting }
