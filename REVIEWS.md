# Reviews

## 2027-01-07, of 2d3b824
One bug, of speed. No wrong figure, lost abbreviation or panic was seen.

**Tried,** in the built program on a terminal:
- 1,600 changes of short form in 160 reviews of English text, with lists of 0 to 10. Each row's keys and the ticked total matched an independent count. The file was untouched until Enter, and then gained just the ticked rows. A row's own short form was always taken, and moved nothing.
- In the box: the review's keys, a paste, other scripts, 300 letters, resizing down to 1 by 1, and Ctrl-C. Changes lasted through `m`, its drill and `p`.
- Two copies adopting the same short form. A list that's cut short, replaced or spoiled during the review, a link, or the transcript itself.
- Talks of 100,000 words: English, one text twice, and one word over and over. Subtitles, Chinese, a pipe, the least and greatest `--wpm`, and 10,000 random keys at random sizes.

### Bug: with a large list of phrases, a change of short form takes 9 seconds
**Input.** This makes the talk of test/long_talk.py. The list has its 2,000 commonest pairs of words, where that test's has single words.

    import collections, random
    rng = random.Random(1)
    vocabulary = ["".join(rng.choices("etaoinshrdlucmfwyp", k=rng.randint(2, 11))) for _ in range(8000)]
    spoken = rng.choices(vocabulary, [1 / rank for rank in range(1, 8001)], k=100_000)
    open("talk.txt", "w").write("".join(word + rng.choice([" "] * 10 + [", ", ". "]) for word in spoken))
    pairs = collections.Counter(zip(spoken, spoken[1:])).most_common(2000)
    open("list.txt", "w").write("".join(f"z{n} = {a} {b}\n" for n, ((a, b), _) in enumerate(pairs)))

Run `tmp/main talk.txt --list list.txt`. Press Enter, Esc and Tab, and then `e`, Ctrl-U, `qj` and Enter.

**Right answer.** The ticket says that "a change must be quick on a talk of 100,000 words". README.md says that with 2,000 abbreviations the review takes about a second, and a change about half that.

**What it did.** The review took 10 s to open, and each change took 9 s. The box stays up meanwhile, with no sign that Enter was taken. I pressed Enter again after 3 s, and that adopted the ticked row and left the review.

| Talk | List | Review opens | A change |
|-|-|-|-|
| The test's | The test's 2,000 single words | 0.7 s | 0.4 to 0.7 s |
| The test's | 500 pairs | 3.5 s | 2.7 s |
| The test's | 2,000 pairs | 10 s | 9 s |
| 102,000 words of English | Its 500 commonest phrases of two or three words | 2.6 s | 2 s |
| The same | Its 2,000 commonest | 8 s | 7 s |
| Its first 10,000 words | The same 500 | 0.3 s | 0.3 s |

So a single lecture is fine. It takes both a very long talk and a large list of phrases, such as the review itself proposes.

### For the owner to decide
The first four are gaps that NOTES.md or README.md names.
1. **The "too long" refusal is uneven.** On the sample talk, `diff` for "diffusion" and `molecs` for "molecules" are refused, though each saves 15 keys, because "comes from" would save 16. Yet `thecellx` for "the cell" is taken, since it overlaps another row. It then stands last and saves 0, with "comes from" still left out. Should rule 6 cover her own choices at all?
2. **That refusal can give a reason that's no longer true.** Change "for example" to `cf`, which "comes from" needed to save 16. `diff` is still refused. With `cf = compare` in her list from the start, it's taken.
3. **A name that only starts sentences loses its capital.** "Darwin sailed. Darwin wrote." proposes `drw = darwin`, and the box can't change the phrase.
4. **A number can cost two words.** Typing `1000` for "1,000" drops both "1" and "000".
5. **A failed adoption doesn't say which row is at fault.** Add `mol = mole` to the file while the review is open. The box still takes `mol` for "molecules". With all twelve ticked, Enter says only "Not saved: you already have that short form." Nothing is lost, but she has to guess the row. The message also stays after she has changed it.
