#!/usr/bin/env python3
"""Sorts millions of members in the built server. It needs about 12 GB of memory."""
import json
import random
import sys
import time
from pathlib import Path

sys.path.insert(0, str(Path(__file__).parent / "../test"))

from crowds import ANYONE, PEOPLE, example, search_people
from harness import Client, equals, server, sort_control, sort_key, string

NAMES = [f"Member {n:07}" for n in range(2_400_000)]


def write_huge_directory(members):
    file = example()
    file["entries"][2:] = [
        {"name": f"uid=m{n},{PEOPLE}", "attributes": {"uid": [f"m{n}"], "cn": [name]}}
        for n, name in enumerate(random.Random(1).sample(NAMES[:members], members))
    ]
    Path("alumni.json").write_text(json.dumps(file))


def names(client, query, control, size_limit):
    """Returns the entries' names, the result code, and the sort result."""
    client.socket.sendall(search_people(query, attributes=string("cn"), size_limit=size_limit, controls=control))
    entries, code = client.results()
    return [entry[-14:].decode() for entry in entries], code, client.last_controls[-1]


def check_first_fifty():
    client = Client()
    for is_critical in [True, False]:
        started = time.monotonic()
        assert names(client, ANYONE, sort_control(sort_key("cn"), is_critical), 50) == (NAMES[:50], 4, 0)
        print(f"the first 50 by name: {time.monotonic() - started:.1f} s")
    assert client.ask(search_people(equals("uid", "m7"))) == (1, 0)


for members in [1_800_000, len(NAMES)]:
    write_huge_directory(members)
    with server():
        check_first_fifty()
