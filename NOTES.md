# Notes

## Open questions
The brief leaves these open. Each has the answer that the program gives today.
- **Is "the time that a phrase costs" for the whole talk, or the part that she heard?** The whole talk, at the pace that she typed it, so that a short try at a long lecture still gives useful proposals.
- **May her own abbreviation be a word of the talk?** The brief forbids that only for proposals. Hers is accepted with a warning, since a list outlives any one talk.
- **Is Shift a keystroke?** No. A character is one key, and capitals don't affect the score.

## Rules that must always hold
1. A short form that's proposed to me is never one that I have, one that's proposed beside it, or a word in the talk.
2. An abbreviation expands only when it's the whole word, and never changes anything else that I've typed.
3. If I'm told that I'd save so many keys, I really can type the talk in that many fewer. Phrases that overlap aren't both counted.
4. Each word that's spoken is caught, dropped or still waiting, and only one of those. I'm credited only for words that I typed, in order and in time.
5. An abbreviation that I've saved is never lost or replaced unless I delete it.
