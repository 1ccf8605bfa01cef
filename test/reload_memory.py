#!/usr/bin/env python3
"""Checks that clients that don't read can't get a good file of 100,000 members refused."""
import time

from client import ANYONE, Client, search
from crowds import GROUP, OTHER_ADDRESS, PEOPLE, check_not_refused, copied_members, crowd, look_up_m0, search_people
from crowds import write_files
from harness import MEMBERS, MEMORY, put_in_place, reload, server


def check_large_entry():
    write_files(copied_members(has_group=True), member=0)
    put_in_place("shown")
    everyone = search(ANYONE, base=GROUP, scope=0)
    with server(STET_MEMORY=MEMORY) as process:
        with crowd(100, everyone):
            time.sleep(5)
            assert reload(process, "hidden") == f"ok, entries: {MEMBERS + 3}"
            assert b"London" not in look_up_m0(Client(OTHER_ADDRESS))

        reader = Client()
        reader.socket.sendall(everyone)
        [group], code = reader.results()
        names = [f"uid=m{n},{PEOPLE}".encode() for n in range(MEMBERS)]
        assert code == 0 and group.endswith(b"".join(bytes([4, len(name)]) + name for name in names))


def check_many_attributes():
    write_files(copied_members(unused_attributes=25), member=0)
    put_in_place("shown")
    with server(STET_MEMORY=MEMORY) as process:
        check_not_refused("420 unread results", process, 420, search_people(ANYONE), pause=5)


check_large_entry()
check_many_attributes()
