#!/usr/bin/env python3
"""Checks that work is saved while the built program is busy with a very large book, or its terminal
is frozen. A simulated machine can't show that, since its computations and output take no time."""
import csv
import json
import shutil
import signal

from on_terminal import DOWN, Hymnal


def import_book(folder, section_size):
    with open("list.csv", "w", newline="") as file:
        rows = csv.writer(file)
        rows.writerow(["First line", "Theme", "Lines", "Tune", "Tune lines", "Kind"])
        for n in range(1, 5001):
            theme = f"Theme {(n - 1) // section_size}"
            rows.writerow([f"Hymn {n}", theme, 22 + n**3 % 29, f"Tune {n % 18}", 10, ""])
            rows.writerow([f"Reading {n}", "", 1 + n % 9, "", "", "reading"])
    with Hymnal(folder, "--import", "list.csv") as hymnal:
        hymnal.press("q")
        assert hymnal.exit_code() == 0


def open_copy(folder):
    shutil.rmtree("ours", ignore_errors=True)
    shutil.copytree(folder, "ours")
    return Hymnal("ours")


def lacks_first_hymn(name="book.json"):
    with open(f"ours/{name}", encoding="utf-8") as file:
        hymns = [piece["first_line"] for piece in json.load(file)["pieces"] if "theme" in piece]
    return len(hymns) == 4999 and "Hymn 1" not in hymns


def check_saved_soon(folder, keys):
    with open_copy(folder) as hymnal:
        hymnal.press("D", 0.05)
        hymnal.press(keys, 0.95)
        assert lacks_first_hymn(), f"D wasn't saved within a second, before {keys[:9]!r}"


def check_stopped(folder, keys, how):
    with open_copy(folder) as hymnal:
        hymnal.press("D", 0.05)
        hymnal.press(keys, 0.5)
        hymnal.stop(how)
        assert lacks_first_hymn(), f"D was lost at {how.name}, after {keys[:9]!r}"


def check_rescued(folder, keys, how):
    """Only the last save can rescue our book once book.json has been replaced."""
    with open_copy(folder) as hymnal:
        hymnal.press("D", 1)
        hymnal.press(keys, 0.2)
        with open("ours/book.json", "w") as file:
            file.write("theirs")
        hymnal.stop(how)
        assert lacks_first_hymn("book-ours-1.json")


def check_rescued_while_frozen(folder):
    with open_copy(folder) as hymnal:
        hymnal.press("D", 1)
        hymnal.freeze()
        hymnal.press(DOWN, 0.2)
        with open("ours/book.json", "w") as file:
            file.write("theirs")
        hymnal.stop(signal.SIGTERM)
        assert lacks_first_hymn("book-ours-1.json")


import_book("sections", 25)
import_book("one-section", 5000)
check_rescued_while_frozen("sections")

# These are the ways to keep it busy: a search, and keys that come faster than they're handled.
for folder, keys in [
        ("sections", "O"), ("sections", "OOO"), ("one-section", DOWN + "ooo"),
        ("sections", "ihymn" + DOWN * 1200)]:
    check_saved_soon(folder, keys)
    for how in [signal.SIGHUP, signal.SIGTERM]:
        check_stopped(folder, keys, how)
        check_rescued(folder, keys, how)
