#!/usr/bin/env python3
"""Reloads 100,000 members beside each kind of crowd."""
import sys
from pathlib import Path

sys.path.insert(0, str(Path(__file__).parent / "../test"))

from crowds import ANYONE, check_not_held_up, check_not_refused, copied_members, numbered_members, search_people
from crowds import slow_filter, write_files
from harness import MEMORY, contains, element, equals, put_in_place, server, sort_control, sort_key

BY_NAME = sort_control(sort_key("cn"))
EXPANDS = "\ufdfa"  # It folds to four words.
EXPANDING_FILTER = element(0xA1, ANYONE + contains("cn", *[EXPANDS] * 780))


def check_slow_searches():
    write_files(numbered_members(), member=7)
    check_not_held_up("300 sorts", 300, search_people(slow_filter(19), controls=BY_NAME))
    check_not_held_up("100 searches of 1,000 parts", 100, search_people(slow_filter(999)))


def check_pairs_of_searches():
    write_files(copied_members(), member=0)
    put_in_place("shown")
    requests = search_people(EXPANDING_FILTER) + search_people(equals("cn", "x" * 100_000))
    with server(STET_MEMORY=MEMORY) as process:
        check_not_refused("430 pairs of searches", process, 430, requests, pause=30)


check_slow_searches()
check_pairs_of_searches()
