"""Works out how much room a line of text takes, since no test renders a page."""


def width(letter):
    """Returns about how wide a letter is in Arial, as a share of the font's size."""
    return 0.7 if letter.isupper() else 0.56 if letter.isdigit() else 0.45


def reach(words, style):
    """Returns how far the letters go left, right, up and down from the text's own point."""
    size = float(style["font-size"])
    length = size * sum(width(letter) for letter in words)
    left = length * {"start": 0, "middle": 0.5, "end": 1}[style["text-anchor"]]
    down = 0.21 if set(words) & set("gjpqy,") else 0
    return left, length - left, 0.76 * size, down * size
