// Where she typed a phrase by hand, though she had a short form for it.
import ./book { Book, Entry }
import ./editor { Editor }
import ./overlaps { Use }
import ./search { WordIndex }
import ./words { Span }

// An abbreviation, how many times she missed it, and what that cost in all.
pub data Missed { entry: Entry, times: Size, keys: Int }

// `had` is her list during the run, and `has` is her list now. Those that cost most come first, and
// ties are in the order of `has`.
pub fn tally(captions: Editor, had: Book, has: Book) -> List<Missed> {
  by_short = find(captions, had, has).group_by(use => use.short)
  var missed = has.entries().filter_map(entry => {
    uses = try by_short.get(entry.short)
    Missed { entry, times: uses.size, keys: uses.sum(use => use.gain) }
  })

  missed.sort_by_int(row => -row.keys)
  missed
}

// The short form would have given these captions, with the list that she had and the one that she
// has, and in fewer keys than she pressed for them.
spec fn is_miss(use: Use, captions: Editor, had: Book, has: Book) -> Bool {
  use.works(captions.chars, has)
    and had.long_forms.get(use.short) == has.long_forms.get(use.short)
    and 0 < use.gain <= use.end - use.start - use.short.char_count()
    and every at in use.start..=use.end { captions.by_hand.get(at) == true }
}

// Returns the misses that cost the most without overlapping.
fn find(captions: Editor, had: Book, has: Book) -> List<Use> {
  claim every use in result { is_miss(use, captions, had, has) }
  claim overlaps.are_apart(result)

  index = WordIndex.new(captions.chars, words.spans(captions.chars))
  var possible = List<Use>()
  for short, long in has.long_forms {
    invariant every use in possible { is_miss(use, captions, had, has) }

    if had.long_forms.get(short) != long { continue }
    for span in index.places(captions.chars, long) {
      // An accent that she typed apart from its letter doesn't make the phrase longer.
      gain = min(span.end - span.start, long.char_count()) - short.char_count()
      if gain > 0 and is_by_hand(span, captions) {
        possible.push(Use { start: span.start, end: span.end, short, gain })
      }
    }
  }

  possible.sort_by_int(use => use.start)
  overlaps.choose(possible)
}

// The character after the phrase has to be by hand too, since that key would have expanded it.
fn is_by_hand(span: Span, captions: Editor) -> Bool {
  captions.by_hand[span.start..span.end + 1].all(is_hers => is_hers)
}
