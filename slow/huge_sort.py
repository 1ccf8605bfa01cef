#!/usr/bin/env python3
"""Sorts millions of members in the built server. It needs about 12 GB of memory."""
import sys
import time
from pathlib import Path

sys.path.insert(0, str(Path(__file__).parent / "../test"))

from client import ANYONE, BY_NAME, BY_NAME_REVERSED, LARGE_FILTER, Client, equals, search, sort_control, sort_key
from client import string
from directories import directory, names_in_order, shuffled_members, write
from harness import reload, server

NAMES = names_in_order(2_400_000)


def check_first_fifty():
    client = Client()
    for is_critical in [True, False]:
        started = time.monotonic()
        control = sort_control(sort_key("cn"), is_critical)
        assert client.sorted_names(control, size_limit=50) == (NAMES[:50], 4, 0)
        print(f"the first 50 by name: {time.monotonic() - started:.1f} s")
    assert client.ask(search(equals("uid", "m7"))) == (1, 0)


def check_every_kind_of_answer():
    """Whatever is asked of a directory that loads is answered, however much the answer takes to work out."""
    client = Client()
    for query in [ANYONE, LARGE_FILTER]:
        assert client.sorted_names(BY_NAME_REVERSED, query, scope=1, size_limit=50) == (NAMES[::-1][:50], 4, 0)
        assert client.sorted_names(BY_NAME, query, scope=1) == (NAMES, 0, 0)
        assert client.ask(search(query, attributes=string("1.1"))) == (len(NAMES) + 1, 0)


write("huge", directory(shuffled_members(NAMES[:1_800_000])))
with server("huge"):
    check_first_fifty()

# No limit that's worked out at the start can allow for this.
write("small", directory(shuffled_members(NAMES[:10])))
write("grown", directory(shuffled_members(NAMES)))
with server("small") as process:
    assert reload(process, "grown") == f"ok, entries: {len(NAMES) + 2}"
    check_first_fifty()
    check_every_kind_of_answer()
