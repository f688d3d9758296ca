#!/usr/bin/env python3
"""Prints the largest set's HTML files in Chromium, and counts the pages."""
import os
import re
import shutil
import subprocess
import sys
from pathlib import Path

from program import run

PAPER_WIDTHS = {"A4": 595, "letter": 612}  # In points.


def printed_widths(html, paper):
    """Lists each page's width. The added style stands in for choosing a paper in the dialog."""
    Path("print.html").write_bytes(html + f"<style>@page {{ size: {paper} }}</style>".encode())
    options = "--headless --no-sandbox --disable-background-networking --user-data-dir=profile"
    command = ["chromium", *options.split(), "--print-to-pdf=print.pdf", "print.html"]
    subprocess.run(command, check=True, capture_output=True, timeout=120)
    pdf = Path("print.pdf").read_bytes()
    os.remove("print.pdf")
    return [round(float(width)) for width in re.findall(rb"/MediaBox \[0 0 ([\d.]+)", pdf)]


if not shutil.which("chromium"):
    Path(os.environ["SKIP_FILE"]).write_text("it needs chromium")
    sys.exit()

run("--set", "easy=10,medium=15,hard=15", "--seed", "1", "--out", "class")
for name, sheets in ("puzzles.html", 40), ("keys.html", 41):
    for paper, width in PAPER_WIDTHS.items():
        widths = printed_widths(Path("class", name).read_bytes(), paper)
        assert widths == [width] * sheets, f"{name} on {paper}: {widths}"
