# Reviews

## 2027-01-07, of 2d3b824
One bug, of speed. No wrong figure, lost abbreviation or panic was seen.

**Tried,** in the built program on a terminal:
- 1,600 changes of short form in 160 reviews of English text, with lists of 0 to 10. Each row's keys and the ticked total matched an independent count. The file was untouched until Enter, and then gained just the ticked rows. A row's own short form was always taken, and moved nothing.
- In the box: the review's keys, a paste, other scripts, 300 letters, resizing down to 1 by 1, and Ctrl-C. Changes lasted through `m`, its drill and `p`.
- Two copies adopting the same short form. A list that's cut short, replaced or spoiled during the review, a link, or the transcript itself.
- Talks of 100,000 words: English, one text twice, and one word over and over. Subtitles, Chinese, a pipe, the least and greatest `--wpm`, and 10,000 random keys at random sizes.

### Bug: with a large list of phrases, a change of short form takes 9 seconds
**Input.** This makes the talk of test/long_talk.py. The list has its 2,000 commonest pairs of words, where that test's has single words.

    import collections, random
    rng = random.Random(1)
    vocabulary = ["".join(rng.choices("etaoinshrdlucmfwyp", k=rng.randint(2, 11))) for _ in range(8000)]
    spoken = rng.choices(vocabulary, [1 / rank for rank in range(1, 8001)], k=100_000)
    open("talk.txt", "w").write("".join(word + rng.choice([" "] * 10 + [", ", ". "]) for word in spoken))
    pairs = collections.Counter(zip(spoken, spoken[1:])).most_common(2000)
    open("list.txt", "w").write("".join(f"z{n} = {a} {b}\n" for n, ((a, b), _) in enumerate(pairs)))

Run `tmp/main talk.txt --list list.txt`. Press Enter, Esc and Tab, and then `e`, Ctrl-U, `qj` and Enter.

**Right answer.** The ticket says that "a change must be quick on a talk of 100,000 words". README.md says that with 2,000 abbreviations the review takes about a second, and a change about half that.

**What it did.** The review took 10 s to open, and each change took 9 s. The box stays up meanwhile, with no sign that Enter was taken. I pressed Enter again after 3 s, and that adopted the ticked row and left the review.

| Talk | List | Review opens | A change |
|-|-|-|-|
| The test's | The test's 2,000 single words | 0.7 s | 0.4 to 0.7 s |
| The test's | 500 pairs | 3.5 s | 2.7 s |
| The test's | 2,000 pairs | 10 s | 9 s |
| 102,000 words of English | Its 500 commonest phrases of two or three words | 2.6 s | 2 s |
| The same | Its 2,000 commonest | 8 s | 7 s |
| Its first 10,000 words | The same 500 | 0.3 s | 0.3 s |

So a single lecture is fine. It takes both a very long talk and a large list of phrases, such as the review itself proposes.

### For the owner to decide
The first four are gaps that NOTES.md or README.md names.
1. **The "too long" refusal is uneven.** On the sample talk, `diff` for "diffusion" and `molecs` for "molecules" are refused, though each saves 15 keys, because "comes from" would save 16. Yet `thecellx` for "the cell" is taken, since it overlaps another row. It then stands last and saves 0, with "comes from" still left out. Should rule 6 cover her own choices at all?
2. **That refusal can give a reason that's no longer true.** Change "for example" to `cf`, which "comes from" needed to save 16. `diff` is still refused. With `cf = compare` in her list from the start, it's taken.
3. **A name that only starts sentences loses its capital.** "Darwin sailed. Darwin wrote." proposes `drw = darwin`, and the box can't change the phrase.
4. **A number can cost two words.** Typing `1000` for "1,000" drops both "1" and "000".
5. **A failed adoption doesn't say which row is at fault.** Add `mol = mole` to the file while the review is open. The box still takes `mol` for "molecules". With all twelve ticked, Enter says only "Not saved: you already have that short form." Nothing is lost, but she has to guess the row. The message also stays after she has changed it.

## 2027-01-07, second review, of 0a5ae83
This one looked at the run, the misses, the passages, the list and a proposal's spelling. It found two small bugs, both in a proposal's capitals. No wrong figure, lost abbreviation or panic was seen. The code is as it was, so the slow change above still stands.

**Tried,** in the built program on a terminal:
- 600 runs of passages, by Enter and `f`, typed with short forms, capitals, dashes, Backspace and Ctrl-W. Caught, dropped, keys pressed, the cost of misses and what the list saves all matched an independent count. The passages' counts added up, and those that weren't played stayed as they were.
- A lecture of 9,000 words typed to its end at 2,000 words a minute. Every word was caught, and keys stayed quick. At 12,000 a minute the program falls far behind, but nobody types at that speed.
- Lists of up to 100,000 abbreviations on the sample talk. The review then took 1.4 s.
- A list behind a linked folder, a dangling link or a hard link, in a missing folder, or removed while in use. One with a byte-order mark, CRLF, UTF-16 or escape codes. Deleting down to nothing, and odd values of `$XDG_DATA_HOME`.
- Some 45,000 Unicode characters, each at the start, middle and end of a word, through to adopting. Odd spaces, quotes, headings and numbers.
- Ctrl-Z in a run, which stops its clock, and SIGTERM and SIGHUP.

For each bug, start with an empty list and press Enter, Esc and Tab. Then `a` and Enter adopt the row.

### Bug 1: a name loses its capital, though the talk has it in mid-sentence
**Input.**

    Today Dr. Okonkwo speaks. We thank Prof. Okonkwo. Write to okonkwo@example.org.

**Right answer.** `okn = Okonkwo`. README.md says that "a name keeps its capital if the talk has it anywhere but at the start of a sentence". The owner has already called `okn = okonkwo` a fault, since "the student reads the name wrong every time".

**What it did.** It proposed and saved `okn = okonkwo`, and in the next run `dr okn ` gave "dr okonkwo ". Without the last sentence, it's right. These lose the capital too:

| Talk | Proposed |
|-|-|
| We read Darwin, since Darwin matters. See darwin.example.org. | `drw = darwin` |
| One man saw it: Darwin. Only one name mattered: Darwin. | `drw = darwin` |

A test has a colon end a sentence, so the second looks deliberate, but neither README.md nor NOTES.md says so.

### Bug 2: an ordinary phrase keeps a capital that only starts a sentence
**Input.**

    She said, "The end is near." The next slide shows why. The next slide is blank.

**Right answer.** `tns = the next slide`. NOTES.md says that "a proposal loses a capital that only starts a sentence", and each "The" here starts one.

**What it did.** It proposed and saved `tns = The next slide`, and in the next run `on tns ` gave "on The next slide ". Without the quotation, which doesn't have the phrase in it, it's right.

Likewise, "Wait… Therefore it grows. Therefore we stop." gives `thr = Therefore`. With three full stops in place of `…`, it gives `thr = therefore`.

### For the owner to decide
1. **A number can be proposed as the short form of another.** "About 2000 came. Then 2000 more left." proposes `20 = 2000`. Once that's adopted, typing `give 20 mg ` gives "give 2000 mg ". Others were `19 = 1945` and `10 = 100000`. No rule is broken, and the first screen warns her of a talk that has "20". But everyday words are avoided because the next talk will have them, and a wrong number is harder to spot than a wrong word.
2. **A name that's also a word is proposed in small letters.** "Ask Dr. Carpenter. We thank Dr. Carpenter. Her father was a carpenter." gives `crp = carpenter`. That may be best, since `Crp` gives the name, but README.md promises the capital.
3. **A word can be dropped without ever being shown.** Put four lines of 79 `=` between "Look at this" and "and go on." At 80 columns they push "this" out of the speaker's panel as it's said, and it still counts as dropped. With three lines, it shows.
