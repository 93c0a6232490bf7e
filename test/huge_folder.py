#!/usr/bin/env python3
"""Runs the built program beside and inside folders of 100,000 and 1,000,000 files."""
import os
import random
import time

from terminal import *


def browsing_a_hundred_thousand():
    write(b"huge/a", b"")
    write(b"huge/files/zebra", b"stripes")
    write(b"huge/files/.first/secret", b"")
    write(b"huge/files/inner/kernel", b"seed")
    for number in range(100_000):
        os.close(os.open(f"huge/files/file-{number}", os.O_CREAT))
    browser = Browser("huge")
    browser.press(RIGHT, b"secret")
    browser.press(DOTS, b"kernel")
    browser.press(END, b"stripes")
    browser.press(TAB, b"larg")
    browser.press(b"inn", b"kernel")
    browser.press(RIGHT, b"seed")
    browser.press(DOTS, b".first")
    browser.press(LEFT, b"Filter")
    assert browser.quit() == TOP + b"/huge/files\n"


def make_a_million():
    """Most of the names are hard links, which are much quicker to make than files."""
    write(b"top/a/apple", b"")
    write(b"top/z/zebra", b"")
    os.mkdir("top/m")
    files = [f"file-{number}" for number in range(1000)]
    for age, file in enumerate(files):
        write(f"files/{file}", b"")
        os.utime(f"files/{file}", (age, age))
    rng = random.Random(1)
    for number in range(1_000_000):
        os.link(f"files/{rng.choice(files)}", f"top/m/Photo of a café {rng.getrandbits(64):x}")


def passing_and_cancelling():
    browser = Browser("top")
    assert browser.watch(DOWN, b"2/3")[0] < 3
    browser.watch(ENTER, b"Opening")
    assert browser.watch(ESCAPE + DOWN, b"3/3")[0] < 1
    os.write(browser.terminal, UP)
    time.sleep(1.5)
    assert browser.end(GIVE_UP, within=1) == (130, b"")


def every_command_inside():
    """Ctrl-C can't act until the screen answers, so no command may freeze that."""
    browser = Browser("top")
    for keys, expected in [
        (DOWN, b"2/3"),
        (ENTER, b"1/1000000"),
        (TAB, b"largest"),
        (TAB, b"newest"),
        (TAB, b"A to Z"),
        (DOTS, b"hidden"),
        (b"p", b"Filter"),
        (TAB, b"largest"),
    ]:
        assert browser.watch(keys, expected)[1] < 1

    # Nor may it wait for a sort to end.
    os.write(browser.terminal, TAB)
    time.sleep(0.1)
    assert browser.end(GIVE_UP, within=1) == (130, b"")


browsing_a_hundred_thousand()
make_a_million()
passing_and_cancelling()
every_command_inside()
