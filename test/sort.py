#!/usr/bin/env python3
"""Sorts 100,000 members in the built server, for one client and for many at once."""
import contextlib
import json
import random
import socket
import threading
import time
from concurrent.futures import ThreadPoolExecutor

from harness import MEMBERS, PORT, TOP, Client, element, equals, search, server, sort_control, sort_key, string

ANYONE = element(0x87, "objectClass")
LARGE_FILTER = element(0xA1, ANYONE * 25)  # It's searched for on a helper thread.
LOOKUP = search(equals("uid", "m7"))
NAMES = [f"Member {n:05}" for n in range(MEMBERS)]
ROOM = 256 * 1024 - 200


def write_shuffled_directory():
    entries = [{"name": TOP, "attributes": {"dc": ["example"]}}]
    for n, name in enumerate(random.Random(1).sample(NAMES, MEMBERS)):
        entries.append({"name": f"uid=m{n},{TOP}", "attributes": {"uid": [f"m{n}"], "cn": [name]}})
    with open("alumni.json", "w") as file:
        json.dump({"attributes": {"dc": "public", "uid": "public", "cn": "public"}, "entries": entries}, file)


def members(controls, query=ANYONE, size_limit=0):
    return search(query, scope=1, attributes=string("cn"), size_limit=size_limit, controls=controls)


def names(client, request):
    """Returns the entries' names, the result code, and the sort result."""
    client.socket.sendall(request)
    entries, code = client.results()
    return [entry[-12:].decode() for entry in entries], code, client.last_controls[-1]


BY_NAME, BY_NAME_REVERSED = sort_control(sort_key("cn")), sort_control(sort_key("cn", True))
LAST_FIFTY = members(BY_NAME_REVERSED, size_limit=50)
LAST_FIFTY_ANSWER = (NAMES[:-51:-1], 4, 0)


def check_one_client():
    client, started = Client(), time.monotonic()
    assert names(client, LAST_FIFTY) == LAST_FIFTY_ANSWER
    took = time.monotonic() - started
    print(f"the last 50 by name: {took:.3f} s")
    assert took < 1

    assert names(client, members(BY_NAME)) == (NAMES, 0, 0)
    assert names(client, members(BY_NAME_REVERSED, LARGE_FILTER)) == (NAMES[::-1], 0, 0)
    assert names(client, members(sort_control(sort_key("e" * ROOM)))) == ([], 12, 16)
    assert names(client, members(sort_control(sort_key("cn") * (ROOM // 6)))) == ([], 12, 53)
    assert names(client, members(BY_NAME * (ROOM // len(BY_NAME)))) == ([], 12, 53)
    ignored = element(0x30, string("")) * (ROOM // 4)
    assert names(client, members(ignored + BY_NAME_REVERSED, size_limit=50)) == LAST_FIFTY_ANSWER


def check_lookups_beside(count):
    """Has that many clients keep sorting, and checks that another's lookups aren't kept waiting."""
    done = threading.Event()

    def keep_sorting(client):
        while not done.is_set():
            assert names(client, LAST_FIFTY) == LAST_FIFTY_ANSWER

    other, longest_wait, deadline = Client(), 0, time.monotonic() + 3
    with ThreadPoolExecutor(count) as pool:
        sorters = [pool.submit(keep_sorting, client) for client in [Client() for _ in range(count)]]
        try:
            while time.monotonic() < deadline:
                asked = time.monotonic()
                assert other.ask(LOOKUP) == (1, 0)
                longest_wait = max(longest_wait, time.monotonic() - asked)
        finally:
            done.set()

    for sorter in sorters:
        sorter.result()
    print(f"beside {count} clients that sort, a lookup waited {longest_wait:.2f} s")
    assert longest_wait < 1


def check_crowd(what, query):
    """Fills a small server with clients that sort everyone at one moment and read nothing."""
    with server(STET_MEMORY="400M"), contextlib.ExitStack() as crowd:
        other = Client()
        assert other.ask(LOOKUP) == (1, 0)
        sockets = [crowd.enter_context(socket.create_connection(("127.0.0.1", PORT))) for _ in range(300)]
        started = time.monotonic()
        for hoarder in sockets:
            with contextlib.suppress(ConnectionError):  # A full server turns it away.
                hoarder.sendall(members(BY_NAME, query))
        time.sleep(0.5)
        assert names(other, members(BY_NAME_REVERSED, query, 50)) == LAST_FIFTY_ANSWER, what
        print(f"a crowd of {what}: {time.monotonic() - started:.1f} s")


write_shuffled_directory()
with server():
    check_one_client()
    check_lookups_beside(4)
    check_lookups_beside(60)
check_crowd("small filters", ANYONE)
check_crowd("large filters", LARGE_FILTER)
