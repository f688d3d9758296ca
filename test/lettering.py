"""Works out how much room a line of text takes, since no test renders a page.

The sheets ask for Arial, but a computer without it uses a font of its own. These are the widths of
DejaVu Sans, the usual one on Linux, in hundredths of the font's size. Its words are the wider.
"""

PLAIN = {
    "ijl": 28, "IJ": 29, " ,.’": 32, "f": 35, "t": 39, "!": 40, "r": 41, "sz": 52, "c": 55, "L": 56,
    "Fk": 58, "vxy": 59, "P": 60, "TYao": 61, "e": 62, "ESbdghnpqu": 63, "0123456789": 64, "K": 66,
    "AV": 68, "BRXZ": 69, "C": 70, "U": 73, "HN": 75, "DG": 77, "OQ": 79, "w": 82, "M": 86, "m": 97,
    "W": 99, ":": 34, "-": 36, "=": 84,
}
BOLD = {
    "ijl": 34, " ": 35, "IJ": 37, ",.’": 38, "f": 44, "!": 46, "t": 48, "r": 49, "z": 58, "c": 59,
    "s": 60, "L": 64, "vxy": 65, "ak": 67, "EFTe": 68, "o": 69, "0123456789": 70, "hnu": 71,
    "SYbdgpq": 72, "CPZ": 73, "B": 76, "AKRVX": 77, "U": 81, "G": 82, "D": 83, "HN": 84, "OQ": 85,
    "w": 92, "M": 100, "m": 104, "W": 110,
}
WIDTHS = {
    weight: {letter: width / 100 for letters, width in table.items() for letter in letters}
    for weight, table in (("normal", PLAIN), ("bold", BOLD))
}


def reach(words, style):
    """Returns how far the letters go left, right, up and down from the text's own point."""
    size, widths = float(style["font-size"]), WIDTHS[style.get("font-weight", "normal")]
    length = size * sum(widths[letter] for letter in words)
    left = length * {"start": 0, "middle": 0.5, "end": 1}[style["text-anchor"]]
    down = 0.21 if set(words) & set("gjpqy,") else 0
    return left, length - left, 0.76 * size, down * size
