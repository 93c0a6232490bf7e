#!/usr/bin/env python3
"""Runs the built program as `cd "$(browse)"` does, on things that only a real disk has."""
import os
import re
import subprocess

from terminal import *


def hostile_names_and_contents():
    attack = b"\x1b[777m\x1b]0;title\x07\xc2\x9b777m\x0e\x7f\xe2\x80\xae"
    folder = b"hostile/" + attack + b"\xff\nend"
    write(folder + b"/a" + attack, attack + b" and then some harmless words" * 4)
    write(folder + b"/b", attack + b"\x00")
    browser = Browser("hostile")
    browser.press(RIGHT, b"harmless")
    browser.press(DOWN, b"0000")
    browser.press(RIGHT + TAB, "␀".encode())
    browser.press(b"777" + ENTER * 3, b"matches")
    browser.press(LEFT, b"filter")
    browser.press(MARK + b"x" + JUMP, b"Go")
    assert browser.quit() == TOP + b"/" + folder + b"\n"

    # Apart from the program's own sequences, only printable UTF-8 and line breaks were sent.
    assert b"\x1b[777m" not in browser.drawn
    text = re.sub(r"\x1b\[[0-?]*[A-Za-z]|\r|\n", "", browser.drawn.decode())
    assert text.isprintable(), [char for char in text if not char.isprintable()]


def name_that_ends_in_a_line_feed():
    write(b"twins/data/plain", b"")
    write(b"twins/data\n/fed", b"")
    browser = Browser("twins")
    browser.press(DOWN, b"fed")
    os.write(browser.terminal, RIGHT)
    shell = subprocess.run(["sh", "-c", 'cd "$(cat)" && ls'], input=browser.quit(), capture_output=True)
    assert shell.stdout == b"fed\n", shell


def files_that_would_block_or_never_end():
    write(b"slow/a", b"first")
    os.mkfifo("slow/b-pipe")
    os.symlink("/dev/zero", "slow/c-device")
    write(b"slow/d-huge", b"")
    os.truncate("slow/d-huge", 1 << 36)
    write(b"slow/e-one-line", "wordy héllo ".encode() * 100_000)
    write(b"slow/f-one-letter", b"accented" + "\u0301".encode() * 100_000)
    write(b"slow/g-tabs", b"tabbed" + b"\t" * 100_000)
    browser = Browser("slow")
    browser.press(DOWN, b"socket")
    browser.press(ENTER, b"Can't")
    browser.press(DOWN + DOWN, b"0000")
    for expected in [b"wordy", b"accente", b"tabbed"]:
        browser.press(DOWN, expected)
    assert browser.quit() == TOP + b"/slow\n"


def files_reached_through_proc():
    write(b"proc/a", b"first")
    write(b"proc/removed", b"lingering")
    with open("proc/removed") as still_open:
        os.remove("proc/removed")
        os.symlink(f"/proc/{os.getpid()}/fd/{still_open.fileno()}", "proc/b-removed")
        browser = Browser("proc")
        browser.press(DOWN, b"lingering")
        assert browser.quit() == TOP + b"/proc\n"


def huge_files():
    write(b"big/notes.txt", b"")
    os.truncate("big/notes.txt", 10 << 30)
    write(b"big/one-line", b"wordy " * 20_000)
    with open("big/one-line", "r+b") as file:
        file.seek(1 << 30)
        file.write(b"Needle")
        file.seek(10 << 30)
        file.write(b"Finale")
    browser = Browser("big")
    assert browser.press(ENTER, b"0%") < 1
    assert browser.press(END, b"27ffffff") < 1  # Its final 0 is on the screen already.
    browser.press(LEFT + DOWN, b"wordy")
    assert browser.press(ENTER, b"0%") < 1
    for keys, expected in [(END, b"Finale"), (PAGE_UP, b"99"), (PAGE_DOWN, b"Finale"), (HOME, b"wordy")]:
        assert browser.press(keys, expected) < 1

    # A long search leaves the screen free, even if the disk never keeps it waiting.
    browser.press(b"zzz" + ENTER, b"cancels")
    assert browser.press(ESCAPE, b"zzz") < 1
    browser.press(CLEAR + b"NEEDLE" + ENTER, b"Needle")
    assert browser.peak_megabytes() < 100
    assert browser.quit() == TOP + b"/big\n"


def held_key():
    write(b"held/app.log", b"an ERROR here\n" * 10 + b"all is well\n" * 10_000)
    os.truncate("held/app.log", 1500 << 20)
    for keys, outcome in [(QUIT, (0, TOP + b"/held\n")), (ESCAPE + GIVE_UP, (130, b""))]:
        browser = Browser("held")
        browser.watch(ENTER + b"error", b"Search: error")  # Its letters may be drawn apart.
        browser.hold(ENTER, 100)
        assert browser.end(keys, within=5) == outcome


def flood_of_keys():
    """The keys come faster than the screen can be drawn, or than the reader can scroll."""
    write(b"flood/one-line", "wordy héllo ".encode() * 100_000)
    for start in [b"", ENTER]:
        for key, outcome in [(QUIT, (0, TOP + b"/flood\n")), (GIVE_UP, (130, b""))]:
            assert Browser("flood").end(start + DOWN * 3000 + key, within=5) == outcome


def lines_that_are_slow_to_lay_out():
    for filler in ["\t", " ", "\u0301\u0323", "\u200b", "🇳🇴", "( ", "é"]:
        write(b"awkward/a", f"FIRST\n{filler * (8_000_000 // len(filler.encode()))}\nLAST".encode())
        browser = Browser("awkward")
        print(ascii(filler))
        browser.press(ENTER, b"%")
        browser.press(END, b"LAST")
        browser.press(b"first" + PREVIOUS, b"FIRST")
        assert browser.peak_megabytes() < 100
        assert browser.quit() == TOP + b"/awkward\n"


def files_with_no_size():
    browser = Browser("/proc")
    browser.press(b"meminfo" + ENTER, b"%")
    browser.press(TAB, b"0000")
    assert browser.quit() == b"/proc\n"


hostile_names_and_contents()
name_that_ends_in_a_line_feed()
files_that_would_block_or_never_end()
files_reached_through_proc()
huge_files()
held_key()
flood_of_keys()
lines_that_are_slow_to_lay_out()
files_with_no_size()
