"""Runs the built program, whose path is in $PROGRAM."""
import os
import subprocess


def run(*arguments):
    return subprocess.check_output([os.environ["PROGRAM"], *arguments]).decode()


def single_page(grade, seed, is_plain=False, is_key=False):
    flags = ["--plain"] * is_plain + ["--key"] * is_key
    return run("--grade", grade, "--seed", str(seed), *flags)
