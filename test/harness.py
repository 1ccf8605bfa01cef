"""Runs the built server, and has it reload."""
import contextlib
import os
import re
import shutil
import signal
import subprocess
import time
from pathlib import Path

from client import PORT

MEMORY = "1500M"  # README.md asks for this much for 100,000 members.
PROGRAM = os.environ["PROGRAM"]


@contextlib.contextmanager
def server_that_may_run_out(name, **settings):
    """Serves the file of that name. `settings` are environment variables."""
    put_in_place(name)
    command = [PROGRAM, "serve", "--directory", "alumni.json", "--listen", f"127.0.0.1:{PORT}"]
    with open("log", "w") as log:
        process = subprocess.Popen(command, stdout=subprocess.PIPE, stderr=log, text=True, env=os.environ | settings)
    with process:
        try:
            assert process.stdout.readline().startswith("listening on")
            yield process
        finally:
            process.terminate()
    assert process.returncode == 0, logged()


@contextlib.contextmanager
def server(name, **settings):
    """Also checks that nothing ran out of memory."""
    with server_that_may_run_out(name, **settings) as process:
        yield process
    assert times_out_of_memory() == 0, logged()


def logged():
    return Path("log").read_text()


def times_out_of_memory():
    """The runtime logs each connection or reload that it ends for a lack of memory."""
    return logged().count("task stopped")


def put_in_place(name):
    shutil.copy(f"{name}.json", "next.json")
    os.rename("next.json", "alumni.json")


def outcomes():
    found = re.findall(r"^reload (\d+): (.*)\n", logged(), re.MULTILINE)
    assert [int(number) for number, _ in found] == list(range(1, len(found) + 1)), found
    return [outcome for _, outcome in found]


def wait_until(condition):
    deadline = time.monotonic() + 60
    while not condition():
        assert time.monotonic() < deadline, logged()
        time.sleep(0.005)


def reload(process, name):
    """Returns the reload's line, without its number."""
    earlier = len(outcomes())
    put_in_place(name)
    process.send_signal(signal.SIGHUP)
    wait_until(lambda: len(outcomes()) > earlier)
    return outcomes()[earlier]
