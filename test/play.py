#!/usr/bin/env python3
"""Plays the built program, $PROGRAM, through every level on a pseudo-terminal.

It knows only what a child would: it reads each mobile and tray from the screen, and finds its own
answer.
"""
import codecs
import fcntl
import itertools
import os
import pty
import re
import select
import struct
import subprocess
import termios
import time

COLUMNS, ROWS = 80, 24
TOKEN = re.compile(r"\x1b\[([0-9;?<>=]*)[ $]?([@-~])|\x1b[^\[]|([^\x1b])", re.S)


class Terminal:
    """Runs the program, and keeps the text of its screen."""

    def __init__(self):
        self.keyboard, line = pty.openpty()
        fcntl.ioctl(line, termios.TIOCSWINSZ, struct.pack("4H", ROWS, COLUMNS, 0, 0))
        self.program = subprocess.Popen([os.environ["PROGRAM"]], stdin=line, stdout=line)
        os.close(line)
        self.clear()
        self.row = self.column = 0
        self.decoder = codecs.getincrementaldecoder("utf-8")()
        self.pending = ""

    def clear(self):
        self.cells = [[" "] * COLUMNS for _ in range(ROWS)]

    def show(self, output):
        """Follows the codes that move or erase text. The others only set styles and modes."""
        self.pending += self.decoder.decode(output)
        while token := TOKEN.match(self.pending):
            self.pending = self.pending[token.end():]
            numbers, command, char = token.groups()
            if command == "H":
                row, _, column = numbers.partition(";")
                self.row, self.column = int(row or 1) - 1, int(column or 1) - 1
            elif command == "G":
                self.column = int(numbers or 1) - 1
            elif command == "K":
                start = 0 if numbers == "2" else self.column
                self.cells[self.row][start:] = " " * (COLUMNS - start)
            elif command == "J" and numbers == "2":
                self.clear()
            elif char and char >= " ":
                self.cells[self.row][self.column] = char
                self.column += 1

    def lines(self):
        return ["".join(row) for row in self.cells]

    def press(self, keys, until):
        """Types the keys, and returns the screen once `until` accepts it."""
        os.write(self.keyboard, keys.encode())
        deadline = time.monotonic() + 30
        while time.monotonic() < deadline:
            if select.select([self.keyboard], [], [], 0.02)[0]:
                self.show(os.read(self.keyboard, 65536))
            elif until(self.lines()):
                return self.lines()
        raise AssertionError(f"after {keys!r}, the screen is\n" + "\n".join(self.lines()))


def has(text):
    return lambda lines: any(text in line for line in lines)


def read_load(lines, column, row):
    """Follows a string down to a hook's letter, or to a level rod's list of (mark, load)."""
    while lines[row][column] == "│":
        row += 1
    if lines[row][column] != "●":
        return lines[row][column]

    arms = []
    for step in (-1, 1):
        at = column + step
        while 0 <= at < COLUMNS and lines[row][at] != " ":
            if lines[row][at].isdigit() and lines[row + 1][at] == "│":
                arms.append((step * int(lines[row][at]), read_load(lines, at, row + 1)))
            at += step
    return arms


def hooks(load):
    return [load] if isinstance(load, str) else [h for _, inner in load for h in hooks(inner)]


def balances(load, hung):
    if isinstance(load, str):
        return True
    turning = sum(mark * sum(hung[h] for h in hooks(inner)) for mark, inner in load)
    return turning == 0 and all(balances(inner, hung) for _, inner in load)


def play_level(terminal, number, key):
    # Rows arrive from the top down, so once the tray's floor is there, so is all that's above it.
    def is_ready(lines):
        return f" {number}. " in lines[0] and re.fullmatch(" *▀+ *", lines[-2])

    lines = terminal.press(key, is_ready)
    mobile = read_load(lines, lines[1].index("│"), 1)
    letters = hooks(mobile)
    tray = [int(digit) for digit in re.findall(r"\d", lines[-3])]
    choices = itertools.permutations(tray + [0] * (len(letters) - len(tray)))
    answers = (dict(zip(letters, choice)) for choice in choices)
    answer = next(hung for hung in answers if balances(mobile, hung))

    keys = "".join(f"{weight}{letter}" for letter, weight in answer.items() if weight)
    lines = terminal.press(keys, has("Press Enter"))
    assert lines[0].count("★") == number, lines[0]
    return mobile


def read_labels(terminal, mobile):
    """Turns on the help for a level mobile, and adds up the weights beneath each of its labels."""
    bare = terminal.lines()
    hung = {
        top[1]: int(bare[row + 1][top.start(1)])
        for row, line in enumerate(bare)
        for top in re.finditer("▄([A-G])▄", line)
    }
    pivots = [(at.start(), row) for row, line in enumerate(bare) for at in re.finditer("●", line)]
    lines = terminal.press("h", has("Left:"))
    assert "".join(lines).count("weighs") == len(pivots) - 1
    for column, row in pivots[1:]:
        label = f"weighs {sum(hung[hook] for hook in hooks(read_load(bare, column, row)))}"
        beside = rf".{{{column}}}│ {label}(?!\d)|.{{{max(0, column - len(label) - 1)}}}{label} │"
        assert any(re.match(beside, line) for line in lines[row - 3:row]), "\n".join(lines)
    terminal.press("h", lambda lines: lines == bare)


def follow_tips(terminal):
    """Wins the last level from a bare mobile, by doing what the tips say."""
    for _ in range(7):
        terminal.press("t", has("So far so good"))
        told = re.compile(r"Hang the (\d) on ([A-G])\.")
        lines = terminal.press("t", lambda lines: told.search(lines[-5]))
        terminal.press("".join(told.search(lines[-5]).groups()), lambda lines: True)
    terminal.press("", has("You balanced it with a tip!"))


def seconds_for_tip(terminal):
    """Times T on a bare mobile, and then clears the tip away."""
    start = time.monotonic()
    lines = terminal.press("t", has("So far so good"))
    seconds = time.monotonic() - start
    terminal.press(re.search(r"\d", lines[-3])[0] + "au", has("Hang all the weights"))
    return seconds


terminal = Terminal()
try:
    for number in range(1, 13):
        mobile = play_level(terminal, number, "\r" if number > 1 else "")

    # The confetti clears, and leaves the same mobile with all five of its rods level.
    def is_at_rest(lines):
        text = "".join(lines[1:18])
        return len(re.findall(r"━\[?●\]?━", text)) == 5 and not re.search(r"[*•▪◆+o~]", text)

    lines = terminal.press("", is_at_rest)
    assert read_load(lines, lines[1].index("│"), 1) == mobile and has("every star")(lines)

    read_labels(terminal, mobile)
    terminal.press("r", has("Hang all the weights"))
    follow_tips(terminal)

    # The last level has the most arrangements to try. A busy machine can hold up any one key, so
    # each puzzle gets five tries.
    for _ in range(50):
        terminal.press("nq", has("Press Q again"))  # The reply shows that the deal is done.
        assert any(seconds_for_tip(terminal) < 0.1 for _ in range(5)), "a tip is too slow"

    # The last level's puzzles take the longest to make, so deal every one of them.
    terminal.press("n" * 50 + "q", has("Press Q again"))
    os.write(terminal.keyboard, b"q")
    try:
        while os.read(terminal.keyboard, 4096):
            pass
    except OSError:
        pass  # On Linux, this is how a read says that the program has closed the terminal.
    assert terminal.program.wait(10) == 0
finally:
    terminal.program.kill()
