#!/usr/bin/env python3
"""Runs the built server on 100,000 members, with the largest requests and many clients at once."""
import socket
import struct
import time
from concurrent.futures import ThreadPoolExecutor

from client import ANYONE, EXPANDING_TEXT, MAX_MESSAGE, PEOPLE, ROOM, Client, any_of, bind, compare, connect, contains
from client import equals, search, string, unbind
from crowds import crowd
from directories import MEMBERS, PASSWORD, directory, member_name, numbered_members, with_secrets, write
from harness import server

LOOKUP = search(equals("uid", "m7"), base=member_name(7), scope=0)
HEAVY_SEARCH = search(any_of(contains("cn", "ez") * 200))
HEAVIEST_SEARCH = search(any_of(contains("cn", "e", "e", "ez") * 999))


def nested(query, depth):
    """Puts a filter inside that many nots."""
    headers = [b"\xa2\x84" + (len(query) + 6 * inside).to_bytes(4, "big") for inside in range(depth)]
    return b"".join(reversed(headers)) + query


def check(what, request, expected, repeats=1, clients=1):
    """Sends heavy requests, and checks that another client is answered while they run."""
    # That client connects first, since the listener keeps new ones in line while it's overloaded.
    other = Client()
    assert other.ask(LOOKUP) == (1, 0)

    started, longest_wait, answers = time.monotonic(), 0, []
    with ThreadPoolExecutor(2 * clients) as pool:
        for heavy in [Client() for _ in range(clients)]:
            pool.submit(heavy.socket.sendall, request * repeats)
            answers.append(pool.submit(heavy.answers, repeats))
        while not all(answer.done() for answer in answers):
            asked = time.monotonic()
            assert other.ask(LOOKUP) == (1, 0), what
            longest_wait = max(longest_wait, time.monotonic() - asked)
            time.sleep(0.01)

    print(f"{what}: {time.monotonic() - started:.2f} s, and another client waited {longest_wait:.2f} s")
    assert all(answer.result() == [expected] * repeats for answer in answers), what
    assert longest_wait < 2, what


def check_largest_requests():
    nobody = equals("uid", "nobody")
    check("every entry", search(ANYONE), (MEMBERS + 1, 0))
    check("the most parts", HEAVIEST_SEARCH, (0, 0))
    check("the deepest filter", search(nested(nobody, ROOM // 6 - 10)), (0, 11))
    check("the most pieces", search(contains("cn", *["e"] * (ROOM // 3))), (0, 0))
    check("the longest piece", search(contains("cn", "e" * ROOM)), (0, 0))
    check("a value that expands", search(equals("cn", EXPANDING_TEXT)), (0, 0))
    check("unsorted accents", search(equals("cn", "a" + "\u0301\u0316" * (ROOM // 4))), (0, 0))
    check("the most attributes", search(nobody, attributes=string("cn") * (ROOM // 4)), (0, 0))
    check("the deepest name", search(nobody, base="a=," * (ROOM // 3) + PEOPLE), (0, 32))
    check("the widest name", search(nobody, base="a=+" * (ROOM // 3) + PEOPLE), (0, 32))
    check("many missing names", search(nobody, base=f"uid=x,{PEOPLE}"), (0, 32), repeats=500)
    check("the longest password", bind(member_name(1), "p" * ROOM), (0, 49))
    check("a message that's too long", search(equals("cn", "e" * MAX_MESSAGE)), (0, 2))


def check_burst(what, request, expected):
    """Has many clients finish sending a request at one moment, and checks that another isn't kept waiting."""
    other, *senders = [Client() for _ in range(61)]
    for client in [other, *senders]:
        assert client.ask(LOOKUP) == (1, 0)
    for sender in senders:
        sender.socket.sendall(request[:-1])
    time.sleep(0.2)

    started = time.monotonic()
    for sender in senders:
        sender.socket.sendall(request[-1:])
    assert other.ask(LOOKUP) == (1, 0), what
    wait = time.monotonic() - started
    assert all(sender.answer() == expected for sender in senders), what
    total = time.monotonic() - started

    print(f"a burst of {what}: {total:.2f} s, and another client waited {wait:.2f} s")
    assert wait < max(0.5, total / 2), what


def check_bursts():
    """Puts the text that's slowest to decode in each place where a request has text."""
    text = EXPANDING_TEXT
    check_burst("malformed filters", search(any_of(equals("cn", text) + string("not a filter"))), (0, 2))
    check_burst("values", search(equals("cn", text), scope=0), (0, 0))
    check_burst("pieces", search(contains("cn", text), scope=0), (0, 0))
    check_burst("bases", search(equals("cn", "x"), base=f"cn={text}"), (0, 32))
    check_burst("bind names", bind(f"cn={text}", "a guess"), (0, 49))
    check_burst("compared names", compare(f"cn={text}", "cn", "x"), (0, 32))
    check_burst("compared values", compare(PEOPLE, "cn", text), (0, 5))


def check_members_at_once():
    def visit(n):
        client = Client()
        assert client.ask(bind(member_name(n), PASSWORD)) == (0, 0)
        assert client.ask(search(equals("employer", "secret works"))) == (1, 0)
        assert client.ask(search(equals("city", "city 7"))) == (MEMBERS // 100, 0)

    with ThreadPoolExecutor(50) as pool:
        list(pool.map(visit, range(100)))


def check_answers_are_not_held_back():
    client, started = Client(), time.monotonic()
    assert client.ask(LOOKUP + HEAVY_SEARCH) == (1, 0)
    wait = time.monotonic() - started
    assert client.answer() == (0, 0)
    assert wait < (time.monotonic() - started) / 2, "a quick answer waited for the search after it"


def time_a_visit():
    client, started = Client(), time.monotonic()
    assert client.ask(bind(member_name(2), PASSWORD)) == (0, 0)
    assert client.ask(HEAVY_SEARCH) == (0, 0)
    return time.monotonic() - started


def reset_on_close(leaver):
    leaver.setsockopt(socket.SOL_SOCKET, socket.SO_LINGER, struct.pack("ii", 1, 0))


def check_leavers(what, leave):
    """Has many clients start the heaviest search and leave, and checks that the server soon recovers."""
    usual = time_a_visit()
    for _ in range(200):
        with connect() as leaver:
            leaver.sendall(HEAVIEST_SEARCH)
            leave(leaver)
    assert time_a_visit() < 3 + 5 * usual, what


def check_half_closed_client():
    client = Client()
    client.socket.sendall(search(any_of(equals("uid", "m7") * 25)) * 2)
    client.socket.shutdown(socket.SHUT_WR)
    assert client.answers(2) == [(1, 0)] * 2


def check_hoarders(what, request):
    """Has many clients send a request and read nothing, and checks that an earlier one is still served."""
    with server("members", STET_MEMORY="400M"):
        other = Client()
        assert other.ask(LOOKUP) == (1, 0)
        with crowd(300, request, gap=0.005):
            time.sleep(1)
            assert other.ask(bind(member_name(1), PASSWORD)) == (0, 0), what
            assert other.ask(search(ANYONE)) == (MEMBERS + 1, 0), what


write("members", directory(with_secrets(numbered_members())))
with server("members"):
    check_largest_requests()
    check_bursts()
    check_members_at_once()
    check_answers_are_not_held_back()
    check("many heavy searches", HEAVY_SEARCH, (0, 0), clients=16)
    check_leavers("a close", lambda leaver: None)
    check_leavers("an unbind", lambda leaver: leaver.sendall(unbind()))
    check_leavers("a reset", reset_on_close)
    check_half_closed_client()
with server("members", STET_MEMORY="400M"):
    check("large requests in little memory", search(equals("cn", EXPANDING_TEXT)), (0, 0), clients=50)
check_hoarders("unread results", search(ANYONE))
check_hoarders("unread results of a large filter", search(any_of(ANYONE + equals("cn", EXPANDING_TEXT))))
check_hoarders("unfinished messages", search(equals("cn", EXPANDING_TEXT))[:-1])
