// Compares what was typed with what was said.
part proofs/score

import ./speech { Cue }

// A word that isn't typed this soon after it's said is dropped.
pub const patience = 10s

// A word that the trainee has typed, and when she ended it.
pub data Caption { key: Text, at: Duration }

pub data Match { cue: Size, caption: Size }

pub spec fn is_earned(pair: Match, cues: [Cue], captions: [Caption]) -> Bool {
  pair.cue < cues.size
    and pair.caption < captions.size
    and cues[pair.cue].key == captions[pair.caption].key
    and cues[pair.cue].at <= captions[pair.caption].at <= cues[pair.cue].at + 10s
}

spec fn precedes(a: Match, b: Match) -> Bool { a.cue < b.cue and a.caption < b.caption }

pub spec fn are_in_order(matches: [Match]) -> Bool {
  every i in 1..matches.size { precedes(matches[i - 1], matches[i]) }
}

// A match, and the link that comes before it in a chain of them.
type Link { pair: Match, previous: Size? }

spec fn are_chained(links: [Link]) -> Bool {
  every link in links {
    if link.previous is some(at) { at < links.size and precedes(links[at].pair, link.pair) }
  }
}

// Pairs as many captions with cues as possible, in order. Taking each word's first match instead
// would let one stray "the" skip over words that she then goes on to type.
//
// This is Hunt and Szymanski's longest common subsequence. `tails[n]` is the link that ends a chain
// of n + 1 matches at the earliest cue.
pub fn align(cues: [Cue], captions: [Caption]) -> List<Match> {
  claim every pair in result { is_earned(pair, cues, captions) }
  claim are_in_order(result)

  var links = List<Link>(), tails = List<Size>()
  for index, caption in captions {
    // Every chain so far ends at an earlier caption, so this one can extend any of them.
    invariant every tail in tails { tail < links.size and links[tail].pair.caption < index }

    first = cues.partition_point(cue => cue.at + patience < caption.at)
    end = max(first, spoken_by(cues, caption.at))

    // Going backward keeps one caption from being used twice in a chain.
    for cue in reverse first..end {
      invariant are_chained(links) and every link in links { is_earned(link.pair, cues, captions) }
      invariant every tail in tails {
        tail < links.size
          and links[tail].pair.caption <= index
          and (links[tail].pair.caption < index or links[tail].pair.cue >= cue)
      }

      if not is_caption_of(caption, cues[cue]) { continue }
      var length = tails.size
      while length > 0 and links[tails[length - 1]].pair.cue >= cue { length -= 1 }
      if length < tails.size and links[tails[length]].pair.cue == cue { continue }

      previous = if length > 0 { tails[length - 1] } else { none }
      if length < tails.size { tails[length] = links.size } else { tails.push(links.size) }
      links.push(Link { pair: Match { cue, caption: index }, previous })
    }
  }

  chain_ending_at(links, tails.last())
}

fn is_caption_of(caption: Caption, cue: Cue) -> Bool {
  cue.key == caption.key and cue.at <= caption.at <= cue.at + patience
}

fn chain_ending_at(links: [Link], last: Size?) -> List<Match> {
  proved require are_chained(links)
  claim every pair in result {
    any link in links { link.pair == pair }
  }

  claim every i in 1..result.size { precedes(result[i - 1], result[i]) }

  var backward = List<Match>(), next = last
  while next is some(at) {
    invariant every i in 1..backward.size { precedes(backward[i], backward[i - 1]) }

    backward.push(links[at].pair)
    next = links[at].previous
  }

  backward.reversed()
}

pub fn spoken_by(cues: [Cue], now: Duration) -> Size { cues.partition_point(cue => cue.at <= now) }

pub type Fate = caught | dropped | waiting

// What has become of a word, if it has been said.
pub spec fn fate_of(cue: Int, cues: [Cue], matches: [Match], now: Duration) -> Fate? {
  if not (0 <= cue < cues.size and cues[cue].at <= now) { return none }
  if matches.any(pair => pair.cue == cue) { return :caught }
  if matches.any(pair => pair.cue > cue) or cues[cue].at + 10s < now { :dropped } else { :waiting }
}

pub spec fn count_with(fate: Fate, cues: [Cue], matches: [Match], now: Duration) -> Int {
  range_list(0, cues.size).count(cue => fate_of(cue, cues, matches, now) == fate)
}

// `delay` is how long the oldest waiting word has waited.
pub data Gauges { caught: Size, dropped: Size, waiting: Size, delay: Duration }

pub fn Gauges.read(cues: [Cue], matches: [Match], now: Duration) -> Gauges {
  proved require speech.are_in_order(cues) and are_in_order(matches)
  proved require every pair in matches { pair.cue < cues.size and cues[pair.cue].at <= now }

  // Each word that has been said is counted just once, under its own fate.
  claim result.caught + result.dropped + result.waiting == cues.count(cue => cue.at <= now)
  claim result.caught == count_with(:caught, cues, matches, now)
  claim result.dropped == count_with(:dropped, cues, matches, now)
  claim result.waiting == count_with(:waiting, cues, matches, now)

  // The words that are waiting are the latest, and the delay is the age of the first of them.
  claim every cue in 0..cues.size {
    (fate_of(cue, cues, matches, now) == :waiting)
      == (result.caught + result.dropped <= cue < result.caught + result.dropped + result.waiting)
  }

  claim result.delay
    == if result.waiting > 0 { now - cues[result.caught + result.dropped].at } else { 0s }

  // A word stops waiting when she catches it or a later one, or when its time is up.
  passed = if matches.last() is some(last) { last.cue + 1 } else { 0 }
  settled = max(passed, cues.partition_point(cue => cue.at + patience < now))
  waiting = spoken_by(cues, now) - settled
  prove settled + waiting == cues.count(cue => cue.at <= now) and waiting >= 0
  prove every cue in 0..cues.size { (cues[cue].at <= now) == (cue < settled + waiting) }
  prove every cue in 0..cues.size {
    (fate_of(cue, cues, matches, now) == :waiting) == (settled <= cue < settled + waiting)
  }

  prove every cue in 0..cues.size {
    (fate_of(cue, cues, matches, now) == :caught) == matches.any(pair => pair.cue == cue)
  }

  proof each_catches_one(matches, cues.size)
  proof count_between(settled, settled + waiting, cues.size)
  prove count_with(:caught, cues, matches, now) + count_with(:dropped, cues, matches, now)
    == range_list(0, cues.size).count(cue => 0 <= cue < settled)
  Gauges {
    caught: matches.size,
    dropped: settled - matches.size,
    waiting,
    delay: if waiting > 0 { now - cues[settled].at } else { 0s },
  }
}

pub fn Gauges.settled(self) -> Size { @caught + @dropped }

pub fn Gauges.spoken(self) -> Size { @caught + @dropped + @waiting }
