#!/usr/bin/env python3
"""Checks that strangers' searches of 100,000 members don't hold up a reload."""
from crowds import check_not_held_up, numbered_members, search_people, slow_filter, write_files
from harness import MEMORY

write_files(numbered_members(), member=7)
check_not_held_up("900 searches of 20 parts", 900, search_people(slow_filter(19)))
check_not_held_up("300 that have left", 300, search_people(slow_filter(19)), leaves=True, STET_MEMORY=MEMORY)
check_not_held_up("1,000 parts from 50 addresses", 100, search_people(slow_filter(999)), addresses=50)
