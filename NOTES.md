# Notes

## Open questions
None.

## Rules that must always hold
1. A short form that's proposed to me is never one that I have, one that's proposed beside it, or a word in the talk, and it never begins with a digit.
2. An abbreviation expands only when it's the whole word, and never changes anything else that I've typed.
3. If I'm told that I'd save so many keys, I really can type the talk in that many fewer. Phrases that overlap aren't both counted.
4. Each word that's spoken is caught, dropped or still waiting, and only one of those. I'm credited only for words that I typed, in order and in time.
5. An abbreviation that I've saved is never lost or replaced unless I delete it.
6. Where phrases overlap neither each other nor one in my list, no row of the review saves more time than a row above it, before or after any change. As the review opens, no other phrase that could be proposed would save more in the last row's place.
7. If I'm told that my misses cost so many keys, I really could have typed the same captions, capitals aside, in at least that many fewer.
8. Every word of the talk is in just one passage, and a run never scores or re-marks a word outside what it plays.
9. Nothing that I do in the review is written to my list until I adopt. What's then saved and drilled for a row is just the short form and phrase that it has at that moment.

## Other rules
**Words**
- A word is letters and digits, with any apostrophes, hyphens and underscores that touch them. So a short form doesn't expand in `cm's`, `x-cm` or `'cm'`. Typeset apostrophes and hyphens count as the keyboard's, and the zero-width joiner and non-joiner hold a word together too.
- An accented letter is the same whether it comes as one character or as a letter and an accent.
- Scoring ignores those joining marks, but not where a word ends. "Dont" catches "don't", but "x ray" doesn't catch "x-ray", nor "H2O" "H₂O".
- One rule for capitals serves every language. So "ışık" doesn't catch Turkish "Işık", nor "straße" "STRASSE".
- In a transcript, a blank line ends a paragraph, and `--` is a dash. Speakers' names and timestamps are spoken like any other words.
- In a transcript and in what a short form stands for, a ligature such as `ﬁ` is its letters, a zero-width space is a space, and other invisible characters are left out.

**A run**
- It starts after a count of three. A burst ends at a paragraph, at `—`, at one of `. ? ! … , ; :` beside a space, or after eight words, or after four if the next is a word such as "because".
- A word is dropped as soon as a later word is caught. Extra words cost nothing.
- Words that are still waiting when a run is cut short count neither way.
- A faded word leaves `·` if it was caught, `×` if it was dropped and `_` if it's waiting.
- Pasted text is ignored. Scores and drill progress aren't saved.
- As in a transcript, only the keyboard's hyphens make a dash in the captions. `a---b` gives `a—-b`, and Backspace treats the dash as one character.
- A character is one key, here and in the savings, and Shift isn't a keystroke. A dash that's typed as two hyphens is two keys in her keys pressed and her pace, but the savings count the talk's dash as one.

**Passages**
- A passage ends with its paragraph. It also ends with a burst, if it then has 40 words or more and the burst ends at one of `. ? ! …`, or if it then has 80 or more.
- A run of part of the talk lasts as long as its own words take at her speed. Its review scores that run alone, but the proposals and what her list saves cover the whole talk.
- The list opens on the passage of the last word said, even one that was left waiting, or else on the first. A run that's cut short in the count of three says none.
- `w` takes the earliest on a tie, and does nothing if no word is dropped.
- Esc goes back to the first screen, or to the review as she left it. Playing a passage gives that review up.

**Misses**
- Misses are found in the run's final captions, whether or not those words were caught.
- A phrase with two spaces or a line break inside isn't a miss, since the short form wouldn't give the same captions.
- Nor is one that's right up against an expansion. With `eg = for example,` and `lg = [laughter]`, neither `for example,lg ` nor `eg[laughter] ` has a miss, and if she types both phrases by hand, only one is.
- A character from an expansion stays so until it's deleted, and so does a dash that's made from its hyphen. What Backspace puts back when it undoes an expansion is as it was before.
- A miss costs its phrase's length less its short form's. If she typed the phrase in fewer characters than her list has, as she can with a few accented letters, the shorter length counts. Where misses overlap, or have no key between them, the choice that costs most is counted.
- They're listed with the most keys first, and ties go in her list's order. Leaving that list, or its drill, goes back to the review with her ticks kept.

**Abbreviations**
- A short form matches with or without capitals.
- On the list screen, her short form may be of any length, or a word of the talk, since a list outlives any one talk. She's warned of such a word.
- A change takes effect only once it's saved. A mistake in the file is reported by line.
- A break that README.md rules out is a mistake even in a comment, but only with something other than whitespace both before and after it on its line. The report blames the line ends.
- A blank line, and the start of a comment before its `#`, may have only spaces, tabs, carriage returns and form feeds. Any other whitespace there is a mistake.
- The usual list file can't be a link to another folder, even if `--list` names it. Any other link that `--list` names is followed.
- The file is read again when a run, a review or the list screen opens, but not when she comes back to a review. If it can't be, she goes on with the list that she had, and the review and the list screen say so.

**Proposals**
- There are at most twelve, and none is for a phrase that her list or another row has. Each has one to six words with no punctuation between them. With the short form that's proposed, it helps in at least two places and saves at least two keys over typing it in full.
- A digit is a decimal one. Numerals that are letters, such as 二千, aren't digits.
- A phrase is spelled as it is at the earliest place where the talk gives it the fewest capitals. If that place starts a sentence, its first letter is made small. It isn't if that's Turkish İ, or if the first word is "I" or a contraction of it, has several capitals, or has a capital in mid-sentence anywhere in the talk.
- For that rule, a word starts a sentence if it's the talk's first, or there's a new paragraph or one of `. ? ! :` anywhere between it and the letter or digit before. `…` and quote marks don't count. Nor does a full stop that directly follows the whole word Dr, Mr, Mrs, Ms, Prof or St, written just so, or a word that's one capital letter.
- The time that one saves is its keys saved in the whole talk, however little of it she heard, times her time per key in those words. That's measured on the words that she caught, typed in full and ended herself, and is 200 ms if there are none.
- Each row is the one that saves the most time on top of her list and the rows above, with the short form that it really gets and any Backspaces that it spares her. Ties go to more keys, then to fewer words, and then to the order in which the phrases were found.
- Times are compared before they're rounded. So of two rows that both show "5.2 s", the one with fewer keys can come first.
- The estimate for a phrase that overlaps another is what it would save in each place, less what the abbreviations that it displaces save there. With `cm = cell, membrane` and `m = membrane` in her list, "red cell" would save 2 keys on "red cell, membrane" said twice, and isn't proposed.
- A row that turns out to save more moves up past each row that saves less, but stops at one whose being there changes what it saves.
- A row stays even if the rows below it take all of its places, since she may tick it alone.
- Short forms are given out as the rows are chosen. A numbered one can be shorter than those that were given before it, so `cm2` may stand above `cmap`.
- The total for the ticked rows may differ from their sum.

**Changing a row's short form**
- A row's own short form is taken, which just ticks it, and one that a row has given up is free.
- A word of the talk is refused as scoring reads it, so `dont` is if the talk has "don't". An everyday word that the talk doesn't have is taken, and so is part of a word, such as the `ray` of "x-ray".
- A short form's length is its characters once it's tidied, so spaces around it don't count, and an accent that joins its letter adds nothing. The phrase's spaces do count.

**A failed adoption**
- If her file has gained a ticked row's short form since the review opened, Enter saves nothing, keeps her ticks and names that short form, or the topmost if there are several.
- That message goes once she changes a short form or a tick. One about the file itself, such as a mistake in it or a full disk, stays.

**The drill**
- A card that's just been adopted shows its answer the first time. A wrong answer, or asking to see it, starts the card over. It's never shown while she's asked to recall it.

**At 80 by 24** the review shows all twelve proposals, even with a problem of two lines below them. A phrase that's too long for its column is cut short, and so is a short form of more than 16 columns.

**Exit codes** are 0 after `q`, 130 after Ctrl-C, 1 if a file or the terminal can't be used, and 2 for a wrong option.
