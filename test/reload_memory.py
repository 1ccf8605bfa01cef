#!/usr/bin/env python3
"""Checks that clients that don't read can't get a good file of 100,000 members refused."""
import time

from client import ANYONE, Client, search
from crowds import OTHER_ADDRESS, check_not_refused, crowd, elsewhere, look_up_m0, write_files
from directories import ENTRIES, GROUP, MEMBERS, copied_members, directory, member_name, unused_attributes, with_group
from harness import MEMORY, reload, server


def check_large_entry():
    write_files(with_group(directory(copied_members())), member=0)
    everyone = search(ANYONE, base=GROUP, scope=0)
    with server("shown", STET_MEMORY=MEMORY) as process:
        with crowd(100, everyone, elsewhere(1)):
            time.sleep(5)
            assert reload(process, "hidden") == f"ok, entries: {ENTRIES + 1}"
            assert b"London" not in look_up_m0(Client(OTHER_ADDRESS))

        reader = Client()
        reader.socket.sendall(everyone)
        [group], code = reader.results()
        names = [member_name(n).encode() for n in range(MEMBERS)]
        assert code == 0 and group.endswith(b"".join(bytes([4, len(name)]) + name for name in names))


def check_many_attributes():
    write_files(directory(copied_members(), **unused_attributes(25)), member=0)
    with server("shown", STET_MEMORY=MEMORY) as process:
        check_not_refused("420 unread results", process, 420, search(ANYONE), pause=5)


check_large_entry()
check_many_attributes()
