#!/usr/bin/env python3
"""Imports a book several times the size of any real hymnal into the built program, rearranges it on
a terminal, and checks the spec's three rules against nothing but the list and the printed plan.
Then it has the program arrange large books, and checks the pins, the sections and the time.
It does so again with tunes kept whole."""
import csv
import filecmp
import os
import random
import re
import time

from on_terminal import DOWN, END, RIGHT, UP, Hymnal

HYMNS = 5000
PAGE_LINES = 40


def write_list():
    """Returns each hymn's height and setting, by its first line."""
    rng = random.Random(1)
    hymns = {}
    with open("list.csv", "w", newline="") as file:
        rows = csv.writer(file)
        rows.writerow(["First line", "Theme", "Lines", "Tune", "Tune lines", "Kind"])
        for n in range(HYMNS):
            first_line = f"Sing, {rng.choice('abcdef')}{n:04}"
            lines = 999 if n % 500 == 0 else rng.randint(9, 85)
            tune = (f"Tune{rng.randrange(6)}", rng.choice([5, 8]))
            hymns[first_line] = (lines, tune)
            rows.writerow([first_line, f"Theme {rng.randrange(40)}", lines, *tune, ""])
            if n % 10 == 9:
                theme = rng.choice(["", f"theme {rng.randrange(50)}"])
                rows.writerow([f"Psalm {n}", theme, rng.randint(1, 9), "", "", "reading"])
    return hymns


def run(arguments, keys):
    """Presses the keys, which have to end the program, and returns the plan."""
    deadline = time.monotonic() + 50
    with Hymnal(*arguments) as hymnal:
        hymnal.press(keys)
        exit_code = hymnal.exit_code(within=deadline - time.monotonic())
    assert exit_code == 0 and b"panic" not in hymnal.shown, hymnal.shown[-500:]
    with open(f"{arguments[0]}/page-plan.txt", encoding="utf-8") as file:
        return file.read()


def check(document, hymns):
    """Returns how many printed tunes run on to a second page."""
    plan, index = document.split("PAGE PLAN")[1].split("INDEX OF FIRST LINES")
    found = {}
    for row in plan.splitlines():
        if match := re.match(r"Page (\d+)", row):
            page = int(match[1])
        elif match := re.match(r"  lines? (\d+)(?:–(\d+))? +(\d+) (Sing, \w+)(.*)", row):
            hymn = found.setdefault(
                int(match[3]), {"first_line": match[4], "note": match[5], "pages": [], "lines": 0})
            hymn["pages"].append(page)
            hymn["lines"] += int(match[2] or match[1]) - int(match[1]) + 1
            hymn.setdefault("first_page_lines", hymn["lines"])

    assert list(found) == list(range(1, len(hymns) + 1))
    assert {hymn["first_line"] for hymn in found.values()} == set(hymns)
    shared = cut = 0
    for hymn in found.values():
        lines, tune = hymns[hymn["first_line"]]
        spreads = {page // 2 for page in hymn["pages"]}
        assert len(spreads) == 1 or lines > 2 * PAGE_LINES, hymn
        if match := re.search(r"tune at (\d+)", hymn["note"]):
            lender = found[int(match[1])]
            assert hymns[lender["first_line"]] == (lender["lines"], tune), hymn
            assert len(spreads | {page // 2 for page in lender["pages"]}) == 1, hymn
            lines -= tune[1]
            shared += 1
        elif hymn["first_page_lines"] < tune[1]:
            cut += 1
        assert hymn["lines"] == lines, hymn
    assert shared > 0

    expected = [(hymn["first_line"], str(n), str(hymn["pages"][0])) for n, hymn in found.items()]
    assert re.findall(r"(Sing, \w+) +(\d+) +(\d+)", index) == sorted(expected)
    return cut


def pages(document):
    return int(re.search(r"([\d,]+) pages", document)[1].replace(",", ""))


def numbers(document):
    """Returns each section's theme, with its hymns' numbers by their first lines."""
    sections = document.split("HYMN NUMBERS")[1].split("PAGE PLAN")[0].strip().split("\n\n")
    return [
        (text.split("\n")[0], {line: n for n, line in re.findall(r"(\d+)  (Sing, \w+)", text)})
        for text in sections]


def arrange(folder, key, seconds, pinned=()):
    """Returns the plan after the key. It counts processor time, as the machine may be busy."""
    before, start = run([folder], "q"), sum(os.times()[2:4])
    after = run([folder], key + "q")
    assert sum(os.times()[2:4]) - start < seconds
    assert pages(after) < pages(before)

    was, now = numbers(before), numbers(after)
    assert all(hymns for _, hymns in was)
    assert [(theme, set(hymns)) for theme, hymns in was] == [
        (theme, set(hymns)) for theme, hymns in now]
    was, now = [{line: n for _, hymns in book for line, n in hymns.items()} for book in (was, now)]
    assert all(now[line] == was[line] for line in pinned)
    return after


def keep_tunes_whole(folder, hymns):
    """Says yes in the page setup, which has to mend every cut tune and renumber nothing."""
    before, after = run([folder], "q"), run([folder], "p\t\t\x15yes\rq")
    assert check(before, hymns) > 0 and check(after, hymns) == 0
    assert numbers(after) == numbers(before)


def import_cubes(folder, count, section_size, tunes):
    """Imports hymns whose heights come from cubes, with every 25th pinned. Returns the plan, each
    hymn's height and setting, and the first lines of the pinned ones."""
    hymns = {
        f"Sing, a{n:04}": (22 + n**3 % 29, (f"Tune {n % tunes}", 10)) for n in range(1, count + 1)}
    pinned = list(hymns)[::25]
    with open("list.csv", "w", newline="") as file:
        rows = csv.writer(file)
        rows.writerow(["First line", "Theme", "Lines", "Tune", "Tune lines", "Pinned"])
        for at, (line, (lines, tune)) in enumerate(hymns.items()):
            pin = "yes" if line in pinned else ""
            rows.writerow([line, f"Theme {at // section_size}", lines, *tune, pin])
    return run([folder, "--import", "list.csv"], "q"), hymns, pinned


hymns = write_list()
imported = run(["big", "--import", "list.csv"], "q")
check(imported, hymns)
rearranged = run(["big"], f" {DOWN * 10}{RIGHT} ]]g{END}f {UP * 5} ia25\rfuUq")
assert rearranged != imported
check(rearranged, hymns)
assert run(["big"], "q") == rearranged
check(arrange("big", "O", 15), hymns)
keep_tunes_whole("big", hymns)
assert check(arrange("big", "O", 15), hymns) == 0

for folder in ["ours", "theirs"]:
    imported, hymns, pinned = import_cubes(folder, 650, 25, tunes=18)
    assert imported.startswith("650 hymns, 808 pages, 8,919 lines wasted")
    arranged = arrange(folder, "O", 2, pinned)
    assert pages(arranged) <= 605
    check(arranged, hymns)
assert filecmp.cmp("ours/book.json", "theirs/book.json", shallow=False)
keep_tunes_whole("ours", hymns)
arranged = arrange("ours", "O", 2, pinned)
assert check(arranged, hymns) == 0 and pages(arranged) <= 605

# One section is the most to search, and sections of seven have the most orders to try.
for count, section_size, key, seconds in [(650, 650, "o", 2), (HYMNS, HYMNS, "o", 15),
                                          (HYMNS, 7, "O", 15)]:
    folder = f"cubes-{count}-{section_size}"
    _, hymns, pinned = import_cubes(folder, count, section_size, tunes=5)
    check(arrange(folder, key, seconds, pinned), hymns)
    keep_tunes_whole(folder, hymns)
    assert check(arrange(folder, key, seconds, pinned), hymns) == 0
