#!/usr/bin/env python3
"""Steps through the largest terms and files in the built program, PROGRAM, on a pseudo-terminal.

Each must be drawn, take keys while the strategies are counted, and end without a panic. A run
that needs more substitutions than the limit must give up, and say so.
"""
import fcntl
import os
import pty
import select
import struct
import termios
import time


def names(count):
    return " ".join(f"v{n}" for n in range(count))


FILES = {
    "a large number": "succ 9990",
    "the deepest term": f"(λx {names(19990)}. x) v19989",
    "the longest row": "(λx. " + "x " * 9990 + ") y",
    "the most clashes": "(λx " + "y " * 19990 + ". x) y",
    "the most names to rename": f"(λx {names(6600)}. x) ({names(6600)})",
    "a step that's too large": "(λx " + "y " * 9990 + ". x x) (λ" + "z " * 9990 + ". z)",
    "the most parentheses": "(" * 4090 + "I a" + ")" * 4090,
    "many definitions": "".join(f"d{n} = λa. a {n % 20}\n" for n in range(5000)) + "I " * 6600,
    "a long list of pairs": "p0 = 0\n"
    + "".join(f"p{n} = λs. s 1 p{n - 1}\n" for n in range(1, 2200))
    + "p2199",
}


def read_until(terminal, wanted, seconds=30):
    """Returns the output up to `wanted`, or up to the end if that's None."""
    output, deadline = b"", time.monotonic() + seconds
    while wanted is None or wanted not in output:
        assert time.monotonic() < deadline, f"timed out waiting for {wanted}"
        if select.select([terminal], [], [], 1)[0]:
            try:
                chunk = os.read(terminal, 1 << 16)
            except OSError:  # This is how Linux reports the end.
                chunk = b""
            if not chunk:
                assert wanted is None, f"it ended without showing {wanted}: {output[-500:]}"
                break
            output += chunk
    return output


def start(text):
    """Starts the program on a file that holds `text`."""
    with open("terms.lam", "w", encoding="utf-8") as file:
        file.write(text)

    child, terminal = pty.fork()
    if child == 0:
        fcntl.ioctl(0, termios.TIOCSWINSZ, struct.pack("HHHH", 50, 160, 0, 0))
        os.execve(os.environ["PROGRAM"], ["lambda", "terms.lam"], {"TERM": "xterm-256color"})
    return child, terminal


def expect_clean_end(child, terminal, output):
    output += read_until(terminal, None)
    os.close(terminal)

    # The interface survives a panic, and reports it this way once the screen has closed.
    _, report, details = output.partition(b"task stopped")
    assert not report, details[:1000].decode(errors="replace")
    assert os.waitpid(child, 0)[1] == 0


for title, text in FILES.items():
    print(title, flush=True)
    child, terminal = start(text)
    output = read_until(terminal, b"Strategies")
    time.sleep(0.2)  # This gives the strategies a turn.
    os.write(terminal, b"\r\r\x1b[D\rin\r\x1b[5~\x1b[6~ub\r\x1b[D\rrv\r\x1b[C\rq")
    expect_clean_end(child, terminal, output)

# Each begins with a renaming of λv0, and has a name that's refused there.
RENAMINGS = [
    ("the most λs", f"(λx {names(19990)}. x v0) v0", b"v19989"),
    ("the most uses", "(λx v0. x " + "v0 " * 9990 + ") v0", b"x"),
    ("the most clashes", FILES["the most names to rename"], b"v6599"),
]

for title, text, refused in RENAMINGS:
    print("a long name among", title, flush=True)
    child, terminal = start(text)
    output = read_until(terminal, b"Strategies")
    os.write(terminal, b"c" + refused + b"\r\x15\x1b[200~" + b"mine" * 250 + b"\x1b[201~\r\r")
    output += read_until(terminal, "v0→mine".encode())
    os.write(terminal, b"\ruuq")
    expect_clean_end(child, terminal, output)

# Each would take over 250,000 substitutions here, with no loop and no large term.
LONGEST_RUNS = [
    (b"o", b"outermost-first", "17 2 I a"),
    (b"b", b"call-by-name", "17 2 I a"),
    (b"v", b"call-by-value", "17 (λn x. 2 n x) I a"),
]

for key, strategy, text in LONGEST_RUNS:
    print("the longest run by", strategy.decode(), flush=True)
    child, terminal = start(text)
    output = read_until(terminal, b"Strategies")
    os.write(terminal, key + b"f")
    report = b"The run ended: " + strategy + b" gave up at 100,000."
    output += read_until(terminal, report, seconds=120)
    assert b"Finished" not in output and b"stops here" not in output
    os.write(terminal, b"q")
    expect_clean_end(child, terminal, output)
