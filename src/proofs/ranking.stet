// The lemmas behind the claims of ranking.stet.
part of ranking

// Swapping two rows changes which entries come first only for the count that ends between them.
proof fn still_sound(before: [Proposal], rows: [Proposal], at: Int, talk: Talk, book: Book) {
  require 0 < at < before.size and are_sound(before, talk, book)
  require rows == before.with_item_at(at - 1, before[at]).with_item_at(at, before[at - 1])
  require adds_up(before[..at - 1] + [before[at]], talk, book)
  claim are_sound(rows, talk, book)

  prove every count in 0..=rows.size { adds_up(rows[..count], talk, book) } by {
    // The prover finds the first two cases by itself. They're here for the reader.
    if count < at {
      prove rows[..count] == before[..count]
    } else if count == at {
      prove rows[..count] == before[..at - 1] + [before[at]]
    } else {
      prove rows[..count]
        == before[..count].with_item_at(at - 1, before[at]).with_item_at(at, before[at - 1])
      prove is_permutation(rows[..count], before[..count])
      any_order_adds_up(before[..count], rows[..count], talk, book)
    }
  }
}

proof fn any_order_adds_up(a: [Proposal], b: [Proposal], talk: Talk, book: Book) {
  require is_permutation(a, b) and adds_up(a, talk, book)
  claim adds_up(b, talk, book)

  prove every grown: Book {
    grown.extends(book, entries_of(a)) == grown.extends(book, entries_of(b))
  }
}
