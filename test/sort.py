#!/usr/bin/env python3
"""Sorts 100,000 members in the built server, for one client and for many at once."""
import threading
import time
from concurrent.futures import ThreadPoolExecutor

from client import ANYONE, BY_NAME, BY_NAME_REVERSED, LARGE_FILTER, ROOM, Client, element, equals, search, sort_control
from client import sort_key, string
from crowds import crowd
from directories import MEMBERS, directory, names_in_order, shuffled_members, write
from harness import server

LOOKUP = search(equals("uid", "m7"))
NAMES = names_in_order(MEMBERS)
LAST_FIFTY = (NAMES[::-1][:50], 4, 0)


def last_fifty(client, query=ANYONE, other_controls=b""):
    return client.sorted_names(other_controls + BY_NAME_REVERSED, query, scope=1, size_limit=50)


def check_one_client():
    client, started = Client(), time.monotonic()
    assert last_fifty(client) == LAST_FIFTY
    took = time.monotonic() - started
    print(f"the last 50 by name: {took:.3f} s")
    assert took < 1

    assert client.sorted_names(BY_NAME, scope=1) == (NAMES, 0, 0)
    assert client.sorted_names(BY_NAME_REVERSED, LARGE_FILTER, scope=1) == (NAMES[::-1], 0, 0)


def check_largest_controls():
    client = Client()
    room = ROOM - 100  # A control has fields of its own.
    assert client.sorted_names(sort_control(sort_key("e" * room)), scope=1) == ([], 12, 16)
    assert client.sorted_names(sort_control(sort_key("cn") * (room // 6)), scope=1) == ([], 12, 53)
    assert client.sorted_names(BY_NAME * (room // len(BY_NAME)), scope=1) == ([], 12, 53)
    assert last_fifty(client, other_controls=element(0x30, string("")) * (room // 4)) == LAST_FIFTY


def check_lookups_beside(count):
    """Has that many clients keep sorting, and checks that another's lookups aren't kept waiting."""
    done = threading.Event()

    def keep_sorting(client):
        while not done.is_set():
            assert last_fifty(client) == LAST_FIFTY

    other, longest_wait, deadline = Client(), 0, time.monotonic() + 3
    with ThreadPoolExecutor(count) as pool:
        sorters = [pool.submit(keep_sorting, client) for client in [Client() for _ in range(count)]]
        try:
            while time.monotonic() < deadline:
                asked = time.monotonic()
                assert other.ask(LOOKUP) == (1, 0)
                longest_wait = max(longest_wait, time.monotonic() - asked)
        finally:
            done.set()

    for sorter in sorters:
        sorter.result()
    print(f"beside {count} clients that sort, a lookup waited {longest_wait:.2f} s")
    assert longest_wait < 1


def check_crowd(what, query):
    """Fills a small server with clients that sort everyone at one moment and read nothing."""
    with server("shuffled", STET_MEMORY="400M"):
        other, started = Client(), time.monotonic()
        assert other.ask(LOOKUP) == (1, 0)
        with crowd(300, search(query, scope=1, attributes=string("cn"), controls=BY_NAME), connects_first=True):
            time.sleep(0.5)
            assert last_fifty(other, query) == LAST_FIFTY, what
            print(f"a crowd of {what}: {time.monotonic() - started:.1f} s")


write("shuffled", directory(shuffled_members(NAMES)))
with server("shuffled"):
    check_one_client()
    check_largest_controls()
    check_lookups_beside(4)
    check_lookups_beside(60)
check_crowd("small filters", ANYONE)
check_crowd("large filters", LARGE_FILTER)
