#!/usr/bin/env python3
"""Checks that work is saved while the built program is busy with a very large book, or its terminal
is frozen. A simulated machine can't show that, since its computations and output take no time."""
import csv
import fcntl
import json
import os
import pty
import select
import shutil
import signal
import struct
import termios
import time

DOWN = "\x1b[B"


def without_control(path, flags):
    return os.open(path, flags | os.O_NOCTTY)


class Hymnal:
    """The program, on a terminal of its own."""

    def __init__(self, *arguments):
        self.child, self.terminal = pty.fork()
        if self.child == 0:
            os.execve(os.environ["PROGRAM"], ["hymnal", *arguments], {**os.environ, "TERM": "xterm"})
        fcntl.ioctl(self.terminal, termios.TIOCSWINSZ, struct.pack("HHHH", 40, 120, 0, 0))
        self.shown, deadline = b"", time.monotonic() + 20
        while b"quit" not in self.shown:
            assert time.monotonic() < deadline, self.shown[-500:]
            self.watch(0.01)

    def __enter__(self):
        return self

    def __exit__(self, *_):
        if self.child:
            os.kill(self.child, signal.SIGKILL)
            os.waitpid(self.child, 0)
        self.close_terminal()

    def watch(self, seconds):
        """Waits, and reads the output so that the program isn't held up."""
        deadline = time.monotonic() + seconds
        while (left := deadline - time.monotonic()) > 0:
            if select.select([self.terminal] if self.terminal else [], [], [], left)[0]:
                try:
                    self.shown += os.read(self.terminal, 65536)
                except OSError:  # This is how Linux reports that the program has ended.
                    self.close_terminal()

    def press(self, keys, then_wait=0):
        os.write(self.terminal, keys.encode())
        self.watch(then_wait)

    def freeze(self):
        """Stops the terminal from taking output, as a stalled connection does."""
        with open(f"/proc/{self.child}/fd/1", "wb", opener=without_control) as output:
            termios.tcflow(output, termios.TCOOFF)

    def close_terminal(self):
        if self.terminal:
            os.close(self.terminal)
        self.terminal = None

    def exit_code(self):
        """Waits for the end. The code is negative if that came by a signal."""
        for _ in range(400):
            self.watch(0.05)
            ended, status = os.waitpid(self.child, os.WNOHANG)
            if ended:
                self.child = None
                return os.waitstatus_to_exitcode(status)
        raise SystemExit("it didn't end")

    def stop(self, how):
        if how == signal.SIGHUP:
            self.close_terminal()
        else:
            os.kill(self.child, how)
        assert self.exit_code() == -how, self.shown[-500:]


def import_book(folder, section_size):
    with open("list.csv", "w", newline="") as file:
        rows = csv.writer(file)
        rows.writerow(["First line", "Theme", "Lines", "Tune", "Tune lines", "Kind"])
        for n in range(1, 5001):
            theme = f"Theme {(n - 1) // section_size}"
            rows.writerow([f"Hymn {n}", theme, 22 + n**3 % 29, f"Tune {n % 18}", 10, ""])
            rows.writerow([f"Reading {n}", "", 1 + n % 9, "", "", "reading"])
    with Hymnal(folder, "--import", "list.csv") as hymnal:
        hymnal.press("q")
        assert hymnal.exit_code() == 0


def open_copy(folder):
    shutil.rmtree("ours", ignore_errors=True)
    shutil.copytree(folder, "ours")
    return Hymnal("ours")


def lacks_first_hymn(name="book.json"):
    with open(f"ours/{name}", encoding="utf-8") as file:
        hymns = [piece["first_line"] for piece in json.load(file)["pieces"] if "theme" in piece]
    return len(hymns) == 4999 and "Hymn 1" not in hymns


def check_saved_soon(folder, keys):
    with open_copy(folder) as hymnal:
        hymnal.press("D", 0.05)
        hymnal.press(keys, 0.95)
        assert lacks_first_hymn(), f"D wasn't saved within a second, before {keys[:9]!r}"


def check_stopped(folder, keys, how):
    with open_copy(folder) as hymnal:
        hymnal.press("D", 0.05)
        hymnal.press(keys, 0.5)
        hymnal.stop(how)
        assert lacks_first_hymn(), f"D was lost at {how.name}, after {keys[:9]!r}"


def check_kept(folder, keys, how):
    """Only the last save can keep our book once book.json has been replaced."""
    with open_copy(folder) as hymnal:
        hymnal.press("D", 1)
        hymnal.press(keys, 0.2)
        with open("ours/book.json", "w") as file:
            file.write("theirs")
        hymnal.stop(how)
        assert lacks_first_hymn("book-ours-1.json")


def check_kept_while_frozen(folder):
    with open_copy(folder) as hymnal:
        hymnal.press("D", 1)
        hymnal.freeze()
        hymnal.press(DOWN, 0.2)
        with open("ours/book.json", "w") as file:
            file.write("theirs")
        hymnal.stop(signal.SIGTERM)
        assert lacks_first_hymn("book-ours-1.json")


import_book("sections", 25)
import_book("one-section", 5000)
check_kept_while_frozen("sections")

# These are the ways to keep it busy: a search, and keys that come faster than they're handled.
for folder, keys in [
        ("sections", "O"), ("sections", "OOO"), ("one-section", DOWN + "ooo"),
        ("sections", "ihymn" + DOWN * 1200)]:
    check_saved_soon(folder, keys)
    for how in [signal.SIGHUP, signal.SIGTERM]:
        check_stopped(folder, keys, how)
        check_kept(folder, keys, how)
