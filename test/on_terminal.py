"""Runs the built program on a terminal of its own, for the scripts beside this file."""
import fcntl
import os
import pty
import select
import signal
import struct
import termios
import time

UP, DOWN, RIGHT, END = "\x1b[A", "\x1b[B", "\x1b[C", "\x1b[F"


def without_control(path, flags):
    return os.open(path, flags | os.O_NOCTTY)


class Hymnal:
    """The program, once it has drawn its first screen. `shown` is all that it has written."""

    def __init__(self, *arguments):
        self.child, self.terminal = pty.fork()
        if self.child == 0:
            os.execve(os.environ["PROGRAM"], ["hymnal", *arguments], {**os.environ, "TERM": "xterm"})
        fcntl.ioctl(self.terminal, termios.TIOCSWINSZ, struct.pack("HHHH", 40, 120, 0, 0))
        self.shown, deadline = b"", time.monotonic() + 20
        while b"quit" not in self.shown:
            assert time.monotonic() < deadline, self.shown[-500:]
            self.watch(0.01)

    def __enter__(self):
        return self

    def __exit__(self, *_):
        if self.child:
            os.kill(self.child, signal.SIGKILL)
            os.waitpid(self.child, 0)
        self.close_terminal()

    def watch(self, seconds):
        """Waits, and reads the output so that the program isn't held up."""
        deadline = time.monotonic() + seconds
        while (left := deadline - time.monotonic()) > 0:
            if select.select([self.terminal] if self.terminal else [], [], [], left)[0]:
                try:
                    output = os.read(self.terminal, 65536)
                except OSError:  # This is how Linux reports that the program has ended.
                    output = b""
                self.shown += output
                if not output:
                    self.close_terminal()

    def press(self, keys, then_wait=0):
        os.write(self.terminal, keys.encode())
        self.watch(then_wait)

    def freeze(self):
        """Stops the terminal from taking output, as a stalled connection does."""
        with open(f"/proc/{self.child}/fd/1", "wb", opener=without_control) as output:
            termios.tcflow(output, termios.TCOOFF)

    def close_terminal(self):
        if self.terminal:
            os.close(self.terminal)
        self.terminal = None

    def exit_code(self, within=20):
        """Waits for the end and the last of the output. A signal gives a negative code."""
        deadline = time.monotonic() + within
        while time.monotonic() < deadline:
            self.watch(0.01)
            if self.terminal:
                continue
            ended, status = os.waitpid(self.child, os.WNOHANG)
            if ended:
                self.child = None
                return os.waitstatus_to_exitcode(status)
        raise SystemExit("it didn't end")

    def stop(self, how):
        if how == signal.SIGHUP:
            self.close_terminal()
        else:
            os.kill(self.child, how)
        assert self.exit_code() == -how, self.shown[-500:]
