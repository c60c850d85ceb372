#!/usr/bin/env python3
# Fires with the built program, $PROGRAM, for every pair of fates that its standard output and
# standard error can meet, and with things in account.txt's way. The simulated machine has no
# reader that stalls.
import itertools
import os
import pty
import re
import signal
import socket
import subprocess
import termios
import threading
import time
import tty
from concurrent.futures import ThreadPoolExecutor
from contextlib import contextmanager
from pathlib import Path

# A slow machine only adds outages, so the limits for giving up are out of reach.
SCHEDULE = """
ramp to 31 at 300/h
soak 1m
ramp to 30 at 300/h
heat at most 300/h
tolerance 2 degrees
continue within 2 degrees and 5m
reheat at 200/h
give up past 200 degrees or 999h
"""

FATES = ["read", "closed", "full", "missing", "unread pipe", "unread socket", "paused terminal"]
NOTICE = r"kiln: standard output: [^.\n]+\. The rest is in account\.txt\.\n"
UNWRITTEN = r"kiln: account\.txt couldn't be written: [^.\n]+\. Use 'kiln account' instead\.\n"

OBSTACLES = {
    "folder": Path.mkdir,
    "pipe": os.mkfifo,
    "link": lambda path: path.symlink_to("notes"),
    "link out": lambda path: path.symlink_to("../short.txt"),
    "broken link": lambda path: path.symlink_to("nothing"),
}


class Stream:
    """What the runner writes to. `end` is its descriptor, or None if it isn't given one."""

    def __init__(self, fate):
        self.fate = fate
        self.end = self.reader = None
        self.filler = 0
        if fate == "full":
            self.end = os.open("/dev/full", os.O_WRONLY)
        elif fate == "paused terminal":
            self.reader, self.end = pty.openpty()
            tty.setraw(self.end)
            termios.tcflow(self.end, termios.TCOOFF)
        elif fate == "unread socket":
            self.reader, self.end = (side.detach() for side in socket.socketpair())
        elif fate != "missing":
            self.reader, self.end = os.pipe()

        if fate == "closed":
            os.close(self.reader)
            self.reader = None
        elif fate.startswith("unread"):
            self.fill()

    def fill(self):
        os.set_blocking(self.end, False)
        try:
            while True:
                self.filler += os.write(self.end, b"." * 4096)
        except BlockingIOError:
            os.set_blocking(self.end, True)

    def read_to_end(self):
        """Comes back, and returns all that the runner writes, or None if that's lost."""
        if self.fate == "paused terminal":
            termios.tcflow(self.end, termios.TCOON)
        if self.end is not None:
            os.close(self.end)
        if self.reader is None:
            return None

        text = b""
        with open(self.reader, "rb", buffering=0) as reader:
            try:
                while piece := reader.read(65536):
                    text += piece
            except OSError:  # This is how a terminal ends.
                pass
        return text[self.filler :].decode()


@contextmanager
def running(arguments, out, err):
    closing = " >&-" * (out.end is None) + " 2>&-" * (err.end is None)
    command = ["sh", "-c", f'exec "$PROGRAM" {arguments}{closing}']
    runner = subprocess.Popen(command, stdout=out.end, stderr=err.end)
    watchdog = threading.Timer(60, runner.kill)
    watchdog.start()
    try:
        yield runner
    finally:
        watchdog.cancel()
        runner.kill()
        runner.wait()


def await_file(path, is_ready):
    deadline = time.monotonic() + 30
    while not (path.exists() and is_ready(path.read_text())):
        assert time.monotonic() < deadline, f"the runner stalled or stopped: see {path}"
        time.sleep(0.05)


def await_elements_off(folder):
    await_file(folder / "kiln.json", lambda order: "target" not in order)


def entries(folder):
    """Returns the account without its heading, which is what `fire` prints."""
    return (folder / "account.txt").read_text().split("\n\n", 1)[1]


def check_firing(fates):
    out = Stream(fates[0])
    err = out if fates[1] == "the same" else Stream(fates[1])
    folder = Path(", ".join(fates))
    with running(f"fire short.txt '{folder}' --speed 120", out, err) as runner:
        await_file(folder / "account.txt", lambda account: "\nFired, " in account)
        await_elements_off(folder)
        if fates == ("paused terminal", "the same"):
            time.sleep(3)  # This is longer than a runner that has to stop would wait.
            with running(f"resume '{folder}'", Stream("read"), Stream("read")) as second:
                assert second.wait() == 0, "the runner kept the folder while it waited"

        printed = out.read_to_end()
        assert printed in (None, entries(folder)), f"{fates}: it printed {printed!r}"
        assert runner.wait() == 0, f"{fates}: it ended with {runner.returncode}"

        said = None if err is out else err.read_to_end()
        if said is not None:
            can_say = printed is None and err.fate == "read"
            assert re.fullmatch(NOTICE if can_say else "", said), f"{fates}: it said {said!r}"


def check_resume(fate):
    """The second `resume` finds the firing over."""
    folder = Path(f"resumed, {fate}")
    with running(f"fire short.txt '{folder}' --speed 120", Stream(fate), Stream("read")):
        await_file(folder / "account.txt", lambda account: "Started" in account)

    for _ in range(2):
        err = Stream("read")
        with running(f"resume '{folder}'", Stream(fate), err) as runner:
            assert runner.wait() == 0 and re.fullmatch(NOTICE, err.read_to_end())


def check_stop(case):
    """The reader stalls partway through the first entry, and never comes back."""
    stop, exit_code, complaint = case
    out, err, folder = Stream("unread pipe"), Stream("read"), Path(stop)
    os.read(out.reader, 4096)
    with running(f"fire long.txt '{folder}' --speed 120", out, err) as runner:
        await_file(folder / "account.txt", lambda account: "Stage 1 ended" in account)
        if stop == "signal":
            runner.terminate()
        else:
            # A save that's under way may bring the file back, so it's removed until it's missed.
            while runner.poll() is None:
                (folder / "kiln.json").unlink(missing_ok=True)
                time.sleep(0.05)
        assert runner.wait() == exit_code and re.fullmatch(complaint, err.read_to_end())
        if stop == "signal":
            await_elements_off(folder)


def check_late_reader(fates):
    """The reader comes back in the middle of the firing, which is then stopped."""
    out, err, folder = Stream(fates[0]), Stream(fates[1]), Path(f"late, {fates[0]}")
    with running(f"fire long.txt '{folder}' --speed 120", out, err) as runner:
        await_file(folder / "account.txt", lambda account: "Stage 1 ended" in account)
        threading.Timer(1, runner.terminate).start()
        if fates[0] == "closed":
            assert re.fullmatch(NOTICE, err.read_to_end())
        else:
            # A signal that comes during a save skips the closing summary, as NOTES.md says.
            printed = out.read_to_end()
            assert printed.split("\nUnfinished")[0] == entries(folder).split("\nUnfinished")[0]
        assert runner.wait() == -signal.SIGTERM
        await_elements_off(folder)


def blocked_folder(name, obstacle):
    folder = Path(name)
    folder.mkdir()
    (folder / "notes").write_text("mine")
    OBSTACLES[obstacle](folder / "account.txt")
    return folder


def check_unwritten_account(case):
    """The `resume` finds the firing over."""
    obstacle, out_fate, err_fate = case
    folder = blocked_folder(", ".join(case), obstacle)
    for command in [f"fire short.txt '{folder}' --speed 120", f"resume '{folder}'"]:
        out, err = Stream(out_fate), Stream(err_fate)
        with running(command, out, err) as runner:
            assert runner.wait() == 0, f"{case}: it ended with {runner.returncode}"

        printed, said = out.read_to_end(), err.read_to_end()
        assert printed is None or "\nFired, " in printed, f"{case}: it printed {printed!r}"
        if err_fate == "read":
            rest, count = re.subn(UNWRITTEN, "", said)
            assert count == 1, f"{case}: it said {said!r}"
            assert re.fullmatch(NOTICE if printed is None else "", rest), f"{case}: also {rest!r}"

    assert sorted(os.listdir(folder)) == ["account.txt", "firing.json", "kiln.json", "notes"]
    assert (folder / "notes").read_text() == "mine" and Path("short.txt").read_text() == SCHEDULE


def check_mended_account():
    """It's mended during the firing. The reader of both streams comes back long after the end."""
    both, folder = Stream("paused terminal"), blocked_folder("mended", "folder")
    with running(f"fire short.txt '{folder}' --speed 60", both, both) as runner:
        await_file(folder / "firing.json", lambda progress: "stage_ended" in progress)
        (folder / "account.txt").rmdir()
        await_file(folder / "account.txt", lambda account: "\nFired, " in account)
        time.sleep(3)
        assert re.subn(UNWRITTEN, "", both.read_to_end()) == (entries(folder), 1)
        assert runner.wait() == 0


Path("short.txt").write_text(SCHEDULE)
Path("long.txt").write_text(SCHEDULE.replace("soak 1m\n", "soak 1h\n" * 200))
check_resume("closed")
check_resume("full")
with ThreadPoolExecutor(16) as pool:
    list(pool.map(check_firing, itertools.product(FATES, FATES + ["the same"])))
    list(pool.map(check_stop, [("signal", -signal.SIGTERM, ""), ("failure", 1, "kiln: .*\n")]))
    list(pool.map(check_late_reader, [("unread pipe", "read"), ("closed", "paused terminal")]))
    cases = {(obstacle, "read", "read") for obstacle in OBSTACLES}
    cases |= set(itertools.product(["link"], ["read", "closed"], FATES))
    mended = pool.submit(check_mended_account)
    list(pool.map(check_unwritten_account, sorted(cases)))
    mended.result()
