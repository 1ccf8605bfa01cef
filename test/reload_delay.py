#!/usr/bin/env python3
"""Checks that strangers' searches of 100,000 members don't hold up a reload."""
import time

from client import Client, all_of, equals, negated, search
from crowds import check_not_held_up, check_prompt_reload, slow_filter, write_files
from directories import directory, numbered_members
from harness import MEMORY, server


def check_search_that_makes_way():
    """A large search that's under way is still answered, and from the old file."""
    query = all_of(negated(slow_filter(50)) + equals("uid", "m7") + equals("city", "london"))
    with server("shown") as process:
        client = Client()
        client.socket.sendall(search(query))
        time.sleep(0.3)
        check_prompt_reload("one large search", process, "hidden")
        assert client.answer() == (1, 0)
        assert client.ask(search(query)) == (0, 0)


write_files(directory(numbered_members("London"), city="public"), member=7)
check_search_that_makes_way()
check_not_held_up("900 searches of 20 parts", 900, search(slow_filter(19)))
check_not_held_up("300 that have left", 300, search(slow_filter(19)), leaves=True, STET_MEMORY=MEMORY)
check_not_held_up("1,000 parts from 50 addresses", 100, search(slow_filter(999)), addresses=50)
