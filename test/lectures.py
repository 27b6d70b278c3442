"""Makes up a long talk, in which a few words are common and most are rare, as in English."""
import random
from pathlib import Path


def write_talk(path, word_count):
    """Returns the vocabulary, commonest first, and the words that are spoken."""
    rng = random.Random(1)
    vocabulary = ["".join(rng.choices("etaoinshrdlucmfwyp", k=rng.randint(2, 11))) for _ in range(8000)]
    spoken = rng.choices(vocabulary, [1 / rank for rank in range(1, 8001)], k=word_count)
    Path(path).write_text("".join(word + rng.choice([" "] * 10 + [", ", ". "]) for word in spoken))
    return vocabulary, spoken


def write_list(path, phrases):
    Path(path).write_text("".join(f"z{n} = {phrase}\n" for n, phrase in enumerate(phrases)))
