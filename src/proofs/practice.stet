// The lemmas behind the claims of practice.stet.
part of practice

proof fn kept_words(typed: [Typed], kept: [Typed], before: [Char], after: [Char], unchanged: Int) {
  require are_words_of(typed, before, before.size) and kept.is_prefix_of(typed)
  require 0 <= unchanged <= min(before.size, after.size)
    and before[..unchanged] == after[..unchanged]
  require if kept.last() is some(last) { last.span.end < unchanged }
  claim are_words_of(kept, after, kept.last()?.span.end else 0)
}
