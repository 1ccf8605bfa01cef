"""Runs the built server, and has it reload."""
import contextlib
import os
import re
import shutil
import signal
import subprocess
import time
from pathlib import Path

from client import PORT

MEMORY = "1500M"  # README.md asks for this much for 100,000 members.
PROGRAM = os.environ["PROGRAM"]


@contextlib.contextmanager
def server(runs_out_of_memory=False, **settings):
    """Pass None as `runs_out_of_memory` to find out whether it does."""
    command = [PROGRAM, "serve", "--directory", "alumni.json", "--listen", f"127.0.0.1:{PORT}"]
    with open("log", "w") as log:
        process = subprocess.Popen(command, stdout=subprocess.PIPE, stderr=log, text=True, env=os.environ | settings)
    with process:
        try:
            assert process.stdout.readline().startswith("listening on")
            yield process
        finally:
            process.terminate()

    # The runtime logs each connection or reload that it ends for a lack of memory.
    logged = Path("log").read_text()
    assert process.returncode == 0, logged
    assert runs_out_of_memory is None or logged.count("task stopped") == int(runs_out_of_memory), logged


def put_in_place(name):
    shutil.copy(f"{name}.json", "next.json")
    os.rename("next.json", "alumni.json")


def outcomes():
    found = re.findall(r"^reload (\d+): (.*)\n", Path("log").read_text(), re.MULTILINE)
    assert [int(number) for number, _ in found] == list(range(1, len(found) + 1)), found
    return [outcome for _, outcome in found]


def wait_until(condition):
    deadline = time.monotonic() + 60
    while not condition():
        assert time.monotonic() < deadline, Path("log").read_text()
        time.sleep(0.005)


def reload(process, name):
    """Returns the reload's line, without its number."""
    earlier = len(outcomes())
    put_in_place(name)
    process.send_signal(signal.SIGHUP)
    wait_until(lambda: len(outcomes()) > earlier)
    return outcomes()[earlier]
