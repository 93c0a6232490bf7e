#!/usr/bin/env python3
"""Runs the built program beside and inside a folder of 1,000,000 files."""
import os
import random
import time

from terminal import *


def make_folders():
    """Most of the names are hard links, which are much quicker to make than files."""
    write(b"top/a/apple", b"")
    write(b"top/z/zebra", b"")
    os.mkdir("top/m")
    files = [f"file-{number}" for number in range(1000)]
    for age, file in enumerate(files):
        write(f"files/{file}", b"")
        os.utime(f"files/{file}", (age, age))
    rng = random.Random(1)
    for number in range(1_000_000):
        os.link(f"files/{rng.choice(files)}", f"top/m/Photo of a café {rng.getrandbits(64):x}")


def passing_and_cancelling():
    browser = Browser("top")
    assert browser.watch(DOWN, b"2/3")[0] < 3
    browser.watch(ENTER, b"Opening")
    assert browser.watch(ESCAPE + DOWN, b"3/3")[0] < 1
    os.write(browser.terminal, UP)
    time.sleep(1.5)
    assert browser.end(GIVE_UP, within=1) == (130, b"")


make_folders()
passing_and_cancelling()
