#!/usr/bin/env python3
"""Reloads 100,000 members beside each kind of crowd, in files that only just reload on a quiet server."""
import sys
import time
from pathlib import Path

sys.path.insert(0, str(Path(__file__).parent / "../test"))

from client import ANYONE, BY_NAME, EXPANDING_TEXT, EXPANDS, LARGE_FILTER, PEOPLE, ROOM, Client, any_of, bind, contains
from client import equals, search
from crowds import check_not_held_up, check_not_refused, slow_filter, write_files
from directories import ENTRIES, GROUP, copied_members, directory, example, member_name, numbered_members
from directories import unused_attributes, with_group, write
from harness import MEMORY, reload, server, server_that_may_run_out

EXPANDING_FILTER = any_of(ANYONE + contains("cn", *[EXPANDS] * 780))
LARGE_MESSAGE = search(equals("cn", "x" * ROOM))
SLOW_PART = contains("cn", *"adaokaforz")

# Each way to make the server hold memory or work, with more requests waiting behind it.
CROWDS = {
    "everyone": search(ANYONE) * 2000,
    "a filter that expands": search(EXPANDING_FILTER) + LARGE_MESSAGE,
    "a slow filter": search(any_of(SLOW_PART * 18 + ANYONE)) * 100,
    "a large filter": search(any_of(SLOW_PART * 60 + ANYONE)) * 50,
    "sorts": search(ANYONE, controls=BY_NAME) * 2000,
    "large sorts": search(LARGE_FILTER, controls=BY_NAME) * 200,
    "a large entry": search(ANYONE, base=GROUP, scope=0) * 2000,
    "a large value": search(ANYONE, base=member_name(1), scope=0) * 2000,
    "large messages that expand": search(any_of(ANYONE + equals("cn", EXPANDING_TEXT))) * 2,
    "names that expand": search(ANYONE, base=f"cn={EXPANDING_TEXT}") + search(ANYONE) + LARGE_MESSAGE,
    "unfinished messages": search(equals("uid", "m0")) + LARGE_MESSAGE[:-1],
    "guesses": b"".join(bind(member_name(n), "a guess") for n in range(10, 1000)),
    "lookups": search(equals("uid", "nobody")) * 2000,
    "missing names": search(ANYONE, base=f"uid=nobody,{PEOPLE}") * 2000,
}
CROWDS["all of those"] = list(CROWDS.values())
CROWDS["the greediest together"] = [CROWDS["a filter that expands"]] * 40 + [
    CROWDS[what] for what in ["large messages that expand", "guesses", "sorts", "missing names"]
]


def check_slow_searches():
    write_files(directory(numbered_members("London"), city="public"), member=7)
    check_not_held_up("300 sorts", 300, search(slow_filter(19), controls=BY_NAME))
    check_not_held_up("100 searches of 1,000 parts", 100, search(slow_filter(999)))


def check_pairs_of_searches():
    write_files(directory(copied_members()), member=0)
    requests = search(EXPANDING_FILTER) + search(equals("cn", "x" * 100_000))
    with server("shown", STET_MEMORY=MEMORY) as process:
        check_not_refused("430 pairs of searches", process, 430, requests, pause=30)


def write_heavy_files(file, weight):
    """Gives that many thousand members a long private value."""
    entries = list(file["entries"])
    for at in range(2, 2 + 1000 * weight):
        entries[at] = entries[at] | {"attributes": entries[at]["attributes"] | {"mail": ["x" * 2000]}}
    write_files(file | {"entries": entries}, member=0)


def reloads_when_quiet():
    with server_that_may_run_out("shown", STET_MEMORY=MEMORY) as process:
        return reload(process, "hidden").startswith("ok")


def write_heaviest_files(unused):
    """Writes a file that only just reloads on a quiet server, with a large entry and a large value."""
    file = with_group(directory(copied_members(), **unused_attributes(unused)))
    file["entries"][3]["attributes"]["cn"] = ["x" * 5_000_000]
    fits, too_heavy = 0, 64
    while too_heavy - fits > 1:
        weight = (fits + too_heavy) // 2
        write_heavy_files(file, weight)
        fits, too_heavy = (weight, too_heavy) if reloads_when_quiet() else (fits, weight)

    # The runtime's count of memory varies by a few MB from run to run.
    print(f"with {unused} unused attributes, {fits},000 long values fit")
    assert 1 <= fits < 63
    write_heavy_files(file, fits - 1)


def check_every_crowd():
    entries = ENTRIES + 1  # The group is one more.
    for what, request in CROWDS.items():
        # A lookup takes its turn among those of 200 others, and a missing name takes about 7 ms.
        seconds = 4 if what in ["missing names", "lookups"] else 1
        with server("shown", STET_MEMORY=MEMORY) as process:
            check_not_refused(what, process, 500, request, pause=10, addresses=250, entries=entries, seconds=seconds)


def check_crowd_that_came_early():
    """The crowd is admitted while the directory is small, and asks for everyone once it's large."""
    write("example", example())
    with server("example", STET_MEMORY=MEMORY) as process:
        clients = [Client() for _ in range(1500)]
        admitted = [client for client in clients if is_answered(client)]
        assert reload(process, "shown").startswith("ok")
        for client in admitted:
            client.socket.sendall(search(ANYONE))
        time.sleep(5)
        assert reload(process, "hidden").startswith("ok")


def is_answered(client):
    try:
        return client.ask(search(equals("uid", "ada"))) == (1, 0)
    except (ConnectionError, ValueError):  # A full server turns it away.
        return False


check_slow_searches()
check_pairs_of_searches()
for unused in [0, 30]:
    write_heaviest_files(unused)
    check_every_crowd()
    check_crowd_that_came_early()
