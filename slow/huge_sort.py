#!/usr/bin/env python3
"""Sorts millions of members in the built server. It needs about 12 GB of memory."""
import json
import random
import sys
import time
from pathlib import Path

sys.path.insert(0, str(Path(__file__).parent / "../test"))

from client import ANYONE, BY_NAME, BY_NAME_REVERSED, LARGE_FILTER, Client, equals, sort_control, sort_key, string
from crowds import PEOPLE, example, search_people
from harness import reload, server

NAMES = [f"Member {n:07}" for n in range(2_400_000)]


def write_huge_directory(path, members):
    file = example()
    file["entries"][2:] = [
        {"name": f"uid=m{n},{PEOPLE}", "attributes": {"uid": [f"m{n}"], "cn": [name]}}
        for n, name in enumerate(random.Random(1).sample(NAMES[:members], members))
    ]
    Path(path).write_text(json.dumps(file))


def check_first_fifty():
    client = Client()
    for is_critical in [True, False]:
        started = time.monotonic()
        control = sort_control(sort_key("cn"), is_critical)
        assert client.sorted_names(control, base=PEOPLE, size_limit=50) == (NAMES[:50], 4, 0)
        print(f"the first 50 by name: {time.monotonic() - started:.1f} s")
    assert client.ask(search_people(equals("uid", "m7"))) == (1, 0)


def check_every_kind_of_answer():
    """Whatever is asked of a directory that loads is answered, however much the answer takes to work out."""
    client = Client()
    for query in [ANYONE, LARGE_FILTER]:
        assert client.sorted_names(BY_NAME_REVERSED, query, base=PEOPLE, scope=1, size_limit=50) == (NAMES[::-1][:50], 4, 0)
        assert client.sorted_names(BY_NAME, query, base=PEOPLE, scope=1) == (NAMES, 0, 0)
        assert client.ask(search_people(query, attributes=string("1.1"))) == (len(NAMES) + 1, 0)


write_huge_directory("alumni.json", 1_800_000)
with server():
    check_first_fifty()

# No limit that's worked out at the start can allow for this.
write_huge_directory("alumni.json", 10)
write_huge_directory("grown.json", len(NAMES))
with server() as process:
    assert reload(process, "grown") == f"ok, entries: {len(NAMES) + 2}"
    check_first_fifty()
    check_every_kind_of_answer()
