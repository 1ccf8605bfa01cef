#!/usr/bin/env python3
"""Reloads 100,000 members into the built server, while clients search or read slowly."""
import contextlib
import re
import signal
import socket
import threading
import time
from concurrent.futures import ThreadPoolExecutor
from pathlib import Path

from client import EXPANDS, PORT, Client, any_of, bind, equals, only_value, present, search, string, unbind
from crowds import crowd
from directories import ENTRIES, MEMBERS, PASSWORD, directory, member_name, numbered_members, with_secrets, write
from harness import MEMORY, logged, outcomes, put_in_place, reload, server, server_that_may_run_out, times_out_of_memory
from harness import wait_until

OK = f"ok, entries: {ENTRIES}"
HAS_CITY = present("city")
LOOKUP = search(equals("uid", "m7"), attributes=string("city"))


def cities(client, request):
    """Returns the number of entries, the cities in them, and the result code."""
    client.socket.sendall(request)
    entries, code = client.results()
    return len(entries), {only_value(entry) for entry in entries}, code


def megabytes(process):
    return int(re.search(r"VmRSS:\s*(\d+)", Path(f"/proc/{process.pid}/status").read_text())[1]) >> 10


def check_twenty_reloads(process):
    done = threading.Event()

    def keep_looking_up():
        client, longest_wait = Client(), 0
        while not done.is_set():
            asked = time.monotonic()
            assert cities(client, LOOKUP) in [(1, {"Old"}, 0), (1, {"New"}, 0)]
            longest_wait = max(longest_wait, time.monotonic() - asked)
        return longest_wait

    def keep_listing():
        client, request = Client(), search(HAS_CITY, attributes=string("city"), size_limit=5000)
        while not done.is_set():
            assert cities(client, request) in [(5000, {"Old"}, 4), (5000, {"New"}, 4)]

    member, sizes, started = Client(), [], time.monotonic()
    assert member.ask(bind(member_name(1), PASSWORD)) == (0, 0)
    with ThreadPoolExecutor() as pool:
        lookups, lists = pool.submit(keep_looking_up), pool.submit(keep_listing)
        try:
            for city in ["New", "Old"] * 10:
                assert reload(process, city) == OK
                assert cities(member, LOOKUP) == (1, {city}, 0)
                sizes.append(megabytes(process))
        finally:
            done.set()

    print(f"20 reloads: {time.monotonic() - started:.1f} s, a lookup waited {lookups.result():.2f} s, MB: {sizes}")
    lists.result()
    assert lookups.result() < 1
    assert max(sizes[10:]) < 1.2 * max(sizes[:10]), sizes
    assert member.ask(search(equals("employer", "secret works"))) == (1, 0)


def check_signals_during_a_reload(process):
    """The last signal comes while the first reload is still working on the file before."""
    earlier, client = len(outcomes()), Client()
    process.send_signal(signal.SIGHUP)
    time.sleep(0.1)
    put_in_place("Few")
    for _ in range(3):
        process.send_signal(signal.SIGHUP)
    wait_until(lambda: "ok, entries: 12" in outcomes()[earlier:])
    assert cities(client, LOOKUP) == (1, {"Few"}, 0)


def read_slowly(request):
    """Reads 10 KB a second until the server resets the connection. Returns the time, and what came."""
    with socket.socket() as reader:
        reader.setsockopt(socket.SOL_SOCKET, socket.SO_RCVBUF, 4096)
        reader.connect(("127.0.0.1", PORT))
        reader.sendall(request)
        received, deadline = b"", time.monotonic() + 30
        with contextlib.suppress(ConnectionResetError):
            while time.monotonic() < deadline and (piece := reader.recv(1000)):
                received += piece
                time.sleep(0.1)
        return time.monotonic(), received


def check_slow_readers(process):
    # The system takes all 150 KB of the shorter result at once, so the server has nothing left to send.
    everyone, shorter = search(HAS_CITY), search(HAS_CITY, size_limit=1200)
    requests = {
        "everyone": everyone,
        "a shorter result": shorter,
        "and then another": shorter + everyone,
        "and then an unbind": shorter + unbind(),
        "and then a malformed message": shorter + b"\0\0",
    }
    idle = Client()
    assert cities(idle, LOOKUP) == (1, {"Old"}, 0)
    with ThreadPoolExecutor(len(requests)) as pool:
        readers = {what: pool.submit(read_slowly, request) for what, request in requests.items()}
        time.sleep(0.5)
        assert reload(process, "New") == OK
        said_ok = time.monotonic()

    for what, reader in readers.items():
        closed, received = reader.result()
        print(f"a slow reader of {what} was cut off after {closed - said_ok:.1f} s")
        assert 9.5 < closed - said_ok < 12.5, what
        assert b"Old" in received and b"New" not in received, what
    assert cities(idle, LOOKUP) == (1, {"New"}, 0)


def check_growth(first, second, members):
    """The server begins with ten members, and mustn't admit more connections than fit with many."""
    ok = f"ok, entries: {members + 2}"
    with server("Few", STET_MEMORY=MEMORY) as process:
        other = Client()
        assert cities(other, LOOKUP) == (1, {"Few"}, 0)
        assert reload(process, first) == ok

        # This is the most that a small message was found to hold, while its result goes unread.
        with crowd(700, search(any_of(HAS_CITY + equals("cn", EXPANDS * 1300)))):
            time.sleep(1)
            assert Client().ask(LOOKUP) == (0, 51)
            assert reload(process, second) == ok
            assert cities(other, LOOKUP) == (1, {second}, 0)
        wait_until(lambda: Client().ask(LOOKUP) == (1, 0))


def check_too_large_a_file():
    with server_that_may_run_out("Few", STET_MEMORY="120M") as process:
        client = Client()
        assert reload(process, "Old").startswith("refused: ")
        assert cities(client, LOOKUP) == (1, {"Few"}, 0)
        assert reload(process, "Few") == "ok, entries: 12"
    assert times_out_of_memory() == 1, logged()


# Each file is named for its members' city, so an answer shows which file it came from.
for city, count in [("Old", MEMBERS), ("New", MEMBERS), ("Few", 10), ("Big", 140_000)]:
    write(city, directory(with_secrets(numbered_members(city, count)), city="public"))

with server("Old", STET_MEMORY=MEMORY) as process:
    check_twenty_reloads(process)
    check_slow_readers(process)
    check_signals_during_a_reload(process)
check_growth("Old", "New", MEMBERS)
check_growth("Big", "Big", 140_000)  # That's more than connections are given room for.
check_too_large_a_file()
