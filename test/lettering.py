# How wide words are in DejaVu Serif, upright or italic, which is the wider of the score's two fonts.
import unicodedata

# In hundredths of the font's size, rounded up, as Chromium measures them. First, from space to ~.
ASCII = """
32 41 46 84 64 96 90 28 40 40 50 84 32 34 32 34 64 64 64 64 64 64 64 64 64 64 34 34 84 84 84 54
100 73 74 77 81 73 70 80 88 40 41 75 67 103 88 82 68 82 76 69 67 85 73 103 72 67 70 40 34 40 84 50
50 60 65 57 65 60 38 65 65 32 32 61 32 95 65 61 65 65 48 52 41 65 57 86 57 57 53 64 34 64 84
"""
WIDTHS = dict(zip(map(chr, range(32, 127)), map(int, ASCII.split()), strict=True))
WIDTHS |= {"·": 32, "—": 100, "Æ": 101, "œ": 99, "Ж": 113, "Щ": 115, "Ю": 119, "夜": 100, "😴": 125}


def width(words, font_size):
    letters = [char for char in unicodedata.normalize("NFD", words) if not unicodedata.combining(char)]
    return sum(WIDTHS[char] for char in letters) * font_size / 100
