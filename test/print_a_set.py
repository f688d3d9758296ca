#!/usr/bin/env python3
"""Prints the largest set's HTML files in Chromium, and counts the pages."""
import os
import re
import shutil
import subprocess
import sys
from pathlib import Path

PAPER_WIDTHS = {"A4": 595, "letter": 612}  # In points.


def printed_widths(html, paper):
    """Lists each page's width. The added style stands in for choosing a paper in the dialog."""
    Path("print.html").write_bytes(html + f"<style>@page {{ size: {paper} }}</style>".encode())
    options = "--headless --no-sandbox --disable-background-networking --user-data-dir=profile"
    command = ["chromium", *options.split(), "--print-to-pdf=print.pdf", "print.html"]
    subprocess.run(command, check=True, capture_output=True, timeout=120)
    pdf = Path("print.pdf").read_bytes()
    os.remove("print.pdf")
    return [round(float(width)) for width in re.findall(rb"/MediaBox \[0 0 ([\d.]+)", pdf)]


if not shutil.which("chromium"):
    Path(os.environ["SKIP_FILE"]).write_text("it needs chromium")
    sys.exit()

arguments = "--set easy=10,medium=15,hard=15 --seed 1 --out class"
subprocess.check_output([os.environ["PROGRAM"], *arguments.split()])
for name, sheets in ("puzzles.html", 40), ("keys.html", 41):
    for paper, width in PAPER_WIDTHS.items():
        widths = printed_widths(Path("class", name).read_bytes(), paper)
        assert widths == [width] * sheets, f"{name} on {paper}: {widths}"
