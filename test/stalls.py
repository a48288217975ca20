#!/usr/bin/env python3
# Runs a paper of 24 stories on six plates, with things that only a real system can hold up.
import fcntl, json, os, pty, signal, subprocess, sys, termios, time
from concurrent.futures import ThreadPoolExecutor
from pathlib import Path

STORIES = [f"s{n}" for n in range(24)]


def write_paper(folder):
    for kind, prefix in ("copy", ""), ("standby", "for-"):
        (folder / kind).mkdir(parents=True)
        for name in (prefix + story for story in STORIES):
            (folder / kind / f"{name}.txt").write_text(f"{name}\n\nText.\n\nENDS\n")
    (folder / "plan.json").write_text(json.dumps({
        "title": "The Courier", "width": 40, "plate_seconds": 1, "spare_seconds": 10,
        "plates": [[page, page + 1] for page in range(1, 12, 2)],
        "stories": [
            {"story": story, "spaces": [{"page": 1 + n // 2, "lines": 4}]}
            for n, story in enumerate(STORIES)
        ],
        "standbys": [f"for-{story}" for story in STORIES],
    }))


def start(folder, **streams):
    options = ["--press", "20s", "--machine", "true", "--out", folder / "out"]
    return subprocess.Popen([os.environ["PROGRAM"], folder, *options], **streams)


def finish(night, folder):
    try:
        assert night.wait(20) == 0, f"{folder} exited with {night.returncode}"
    finally:
        night.kill()
    return (folder / "out/report.txt").read_text()


# Takes a lease on the file, as a file server does. Closing the result ends it.
def hold(path):
    file = open(path, "r+")
    fcntl.fcntl(file, fcntl.F_SETLEASE, fcntl.F_WRLCK)
    return file


def held_copy(folder, count):
    held = [hold(folder / f"copy/{story}.txt") for story in STORIES[:count]]
    report = finish(start(folder, stdout=subprocess.DEVNULL, stderr=subprocess.DEVNULL), folder)
    for n, story in enumerate(STORIES):
        assert (f"(standby for {story})" in report) == (n < len(held)), report


# One file is let go, and another is saved anew while the old one is still held.
def held_for_a_while(folder):
    held = [hold(folder / f"copy/{story}.txt") for story in STORIES]
    night = start(folder, stdout=subprocess.DEVNULL, stderr=subprocess.DEVNULL)
    time.sleep(3)
    held[0].close()
    (folder / "new.txt").write_text("New\n\nText.\n\nENDS\n")
    (folder / "new.txt").rename(folder / "copy/s1.txt")
    report = finish(night, folder)
    assert "  s0: page 1\n  s1: page 1\n" in report and report.count("(standby") == 22, report


# The terminal is stopped as by Ctrl-S. The report is saved first, and then waits for it, for
# longer than the progress does.
def stopped_terminal(folder):
    screen, terminal = pty.openpty()
    termios.tcflow(terminal, termios.TCOOFF)
    night = start(folder, stdout=terminal, stderr=terminal)
    give_up = time.monotonic() + 20
    while not (folder / "out/report.txt").exists() and time.monotonic() < give_up:
        time.sleep(0.1)
    was_saved = (folder / "out/report.txt").exists() and (folder / "out/edition.txt").exists()
    time.sleep(7)
    has_waited = night.poll() is None
    termios.tcflow(terminal, termios.TCOON)
    report = finish(night, folder)
    assert was_saved, "nothing was saved while the terminal was stopped"
    assert has_waited, "the program didn't wait to print the report"
    os.close(terminal)
    shown = b""
    while not shown.endswith(b"wasted: none\r\n"):
        shown += os.read(screen, 4096)
    assert shown.decode().replace("\r", "").endswith(report), shown


# Returns a pipe that has no room left, and the bytes that fill it.
def full_pipe():
    reading, writing = os.pipe()
    filler = b"." * fcntl.fcntl(writing, fcntl.F_SETPIPE_SZ, 4096)
    os.write(writing, filler)
    return reading, writing, filler


def never_read(folder):
    reading, writing, _ = full_pipe()
    night = start(folder, stdout=subprocess.PIPE, stderr=writing)
    assert finish(night, folder) == night.stdout.read().decode()


def never_read_and_stopped(folder):
    reading, writing, _ = full_pipe()
    (folder / "copy/s0.txt").unlink()
    night = start(folder, stdout=subprocess.PIPE, stderr=writing)
    while not (folder / "out/plates/plate-6-try-1.log").exists() and night.poll() is None:
        time.sleep(0.1)
    night.terminate()
    assert night.wait(4) == -signal.SIGTERM and b"interrupted" in night.stdout.read()


def reader_gone(folder):
    reading, writing = os.pipe()
    os.close(reading)
    finish(start(folder, stdout=subprocess.DEVNULL, stderr=writing), folder)


# The reader begins late, before or after the end of the night, and still gets every line in order.
def read_late(folder, is_last_story_in):
    reading, writing, filler = full_pipe()
    if not is_last_story_in:
        (folder / "copy/s23.txt").unlink()
    night = start(folder, stdout=writing, stderr=writing)
    os.close(writing)
    time.sleep(2)
    shown = os.fdopen(reading, "rb").read().removeprefix(filler).decode()
    report = finish(night, folder)
    assert shown.endswith(report), shown
    lines = [line.split(" to press] ")[1] for line in shown.removesuffix(report).splitlines()]
    assert lines[:23] == [f"{story} is in" for story in STORIES[:23]], shown
    for plate in range(1, 7):
        steps = [line.split(" ", 2)[2] for line in lines if f"plate-{plate}-" in line]
        assert steps == [f"starts plate-{plate}-try-1", f"has made plate-{plate}-try-1"], shown


def run(name, case, *arguments):
    case(Path(name), *arguments)


signal.signal(signal.SIGIO, signal.SIG_IGN)  # The system asks for each lease back.
try:
    Path("probe").touch()
    hold("probe").close()
except OSError as error:
    Path(os.environ["SKIP_FILE"]).write_text(f"this disk has no leases: {error}")
    sys.exit(0)

CASES = [
    ("one-held", held_copy, 1),
    ("six-held", held_copy, 6),
    ("all-held", held_copy, 24),
    ("let-go", held_for_a_while),
    ("stopped", stopped_terminal),
    ("never-read", never_read),
    ("never-read-stopped", never_read_and_stopped),
    ("reader-gone", reader_gone),
    ("read-during", read_late, False),
    ("read-after", read_late, True),
]

# A lease is refused while a file is open elsewhere, so all are written before anything is forked.
for name, *_ in CASES:
    write_paper(Path(name))
with ThreadPoolExecutor(len(CASES)) as pool:
    list(pool.map(lambda case: run(*case), CASES))
