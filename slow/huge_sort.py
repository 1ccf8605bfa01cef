#!/usr/bin/env python3
"""Sorts millions of members in the built server. It needs about 12 GB of memory."""
import json
import random
import sys
import time
from pathlib import Path

sys.path.insert(0, str(Path(__file__).parent / "../test"))

from crowds import ANYONE, PEOPLE, example, search_people
from harness import Client, element, equals, reload, server, sort_control, sort_key, string

NAMES = [f"Member {n:07}" for n in range(2_400_000)]


def write_huge_directory(path, members):
    file = example()
    file["entries"][2:] = [
        {"name": f"uid=m{n},{PEOPLE}", "attributes": {"uid": [f"m{n}"], "cn": [name]}}
        for n, name in enumerate(random.Random(1).sample(NAMES[:members], members))
    ]
    Path(path).write_text(json.dumps(file))


def names(client, query, control, **options):
    """Returns the entries' names, the result code, and the sort result."""
    client.socket.sendall(search_people(query, attributes=string("cn"), controls=control, **options))
    entries, code = client.results()
    return [entry[-14:].decode() for entry in entries], code, client.last_controls[-1]


def check_first_fifty():
    client = Client()
    for is_critical in [True, False]:
        started = time.monotonic()
        assert names(client, ANYONE, sort_control(sort_key("cn"), is_critical), size_limit=50) == (NAMES[:50], 4, 0)
        print(f"the first 50 by name: {time.monotonic() - started:.1f} s")
    assert client.ask(search_people(equals("uid", "m7"))) == (1, 0)


def check_every_kind_of_answer():
    """Whatever is asked of a directory that loads is answered, however much the answer takes to work out."""
    client = Client()
    for query in [ANYONE, element(0xA1, ANYONE * 25)]:  # The second is worked on by a helper thread.
        assert names(client, query, sort_control(sort_key("cn", True)), scope=1, size_limit=50) == (NAMES[:-51:-1], 4, 0)
        assert names(client, query, sort_control(sort_key("cn")), scope=1) == (NAMES, 0, 0)
        assert client.ask(search_people(query, attributes=string("1.1"))) == (len(NAMES) + 1, 0)


write_huge_directory("alumni.json", 1_800_000)
with server():
    check_first_fifty()

# No limit that's worked out at the start can allow for this.
write_huge_directory("alumni.json", 10)
write_huge_directory("grown.json", len(NAMES))
with server() as process:
    assert reload(process, "grown") == f"ok, entries: {len(NAMES) + 2}"
    check_first_fifty()
    check_every_kind_of_answer()
