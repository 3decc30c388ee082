#!/usr/bin/env python3
# Whatever is wrong with standard output, standard error or both, a run does the same work in the
# same time, and a stream that still works gets all of its lines. The cases run side by side.
import contextlib
import itertools
import json
import os
import socket
import subprocess
import sys
import termios
import time
from concurrent.futures import ThreadPoolExecutor
from pathlib import Path


# Each of these returns a descriptor to write to. A reader that stalls is left open, and never read.
def closed_pipe():
    reader, writer = os.pipe()
    os.close(reader)
    return writer


def full_disk():
    return os.open("/dev/full", os.O_WRONLY)


def stalled_pipe():
    return filled(os.pipe()[1])


def stalled_socket():
    _reader, writer = (end.detach() for end in socket.socketpair())
    return filled(writer)


def paused_terminal():
    _reader, writer = os.openpty()
    termios.tcflow(writer, termios.TCOOFF)
    return writer


def filled(writer):
    os.set_blocking(writer, False)
    with contextlib.suppress(BlockingIOError):
        while True:
            os.write(writer, b"x" * 4096)
    os.set_blocking(writer, True)
    return writer


# The run goes straight for exact if there's time. That hangs, so rough always has the last word.
def make_job(folder):
    def mode(name, quality, script):
        return {"name": name, "quality": quality, "arguments": [script], "estimate": "2s"}

    folder.mkdir()
    (folder / "job.json").write_text(json.dumps({
        "command": ["sh", "-c"],
        "check": ["grep", "-q", "routes"],
        "fallback": mode("rough", 40, "echo rough routes"),
        "better": [mode("exact", 100, "sleep 60")],
        "stop_grace": "1s", "check_limit": "2s", "margin": "1s",
    }))
    runs = [{"mode": name, "outcome": "succeeded", "took": "2s"} for name in ["rough", "exact"] * 30]
    (folder / "history.jsonl").write_text("".join(json.dumps(run) + "\n" for run in runs) + "torn\n")


def check(breakage, broken_streams, seconds):
    folder = Path(f"{breakage.__name__}-{'-'.join(broken_streams)}-{seconds}s")
    make_job(folder)
    streams = {"stdout": subprocess.PIPE, "stderr": subprocess.PIPE}
    streams.update(dict.fromkeys(broken_streams, breakage()))
    due = time.time() + seconds
    command = [os.environ["PROGRAM"], "run", folder, "--by", f"{seconds}s", "--shift", "today"]
    try:
        run = subprocess.run(command, text=True, timeout=seconds + 10, **streams)
    except subprocess.TimeoutExpired:
        return f"{folder}: it never ended"

    is_short = seconds <= 4  # That's too little for exact, and for the reserve.
    explanation = "exact (100) wasn't tried" if is_short else "exact (100) was abandoned"
    answer = folder / "shifts/today/answer"
    if not answer.exists() or answer.lstat().st_mtime > due:
        return f"{folder}: there were no routes at the deadline"
    if run.returncode != 0:
        return f"{folder}: the exit code was {run.returncode}"
    if explanation not in (folder / "shifts/today/report.txt").read_text():
        return f"{folder}: the report is wrong"
    if run.stdout is not None and explanation not in run.stdout:
        return f"{folder}: lines are missing from {run.stdout!r}"
    if run.stderr is not None:
        if "damaged lines" not in run.stderr or ("too slow" in run.stderr) != is_short:
            return f"{folder}: the warnings were {run.stderr!r}"


cases = list(itertools.product(
    [closed_pipe, full_disk, stalled_pipe, stalled_socket, paused_terminal],
    [["stdout"], ["stderr"], ["stdout", "stderr"]],
    [4, 15],
))
with ThreadPoolExecutor(len(cases)) as pool:
    failures = [failure for failure in pool.map(lambda case: check(*case), cases) if failure]
if failures:
    sys.exit("\n".join(failures))
