"""Crowds that read nothing, and checks in which a member withdraws their city while one gets in the way."""
import contextlib
import socket
import time

from client import HOME, Client, all_of, any_of, connect, contains, equals, search
from directories import ENTRIES, write
from harness import reload, server

OTHER_ADDRESS = "127.0.2.1"


def elsewhere(count):
    """Returns that many addresses that nobody else comes from."""
    return [f"127.0.1.{1 + n}" for n in range(count)]


@contextlib.contextmanager
def crowd(count, request, addresses=(HOME,), gap=0, connects_first=False):
    """Has that many clients send as much as the server will take, and read nothing.

    They take turns at the addresses, and at the requests if there's a list. Each sends as it connects, `gap` seconds
    after the one before. With `connects_first`, none sends until all have connected.
    """
    requests = request if isinstance(request, list) else [request]
    with contextlib.ExitStack() as stack:
        clients = (stack.enter_context(connect(addresses[n % len(addresses)])) for n in range(count))
        for n, client in enumerate(list(clients) if connects_first else clients):
            client.setsockopt(socket.SOL_SOCKET, socket.SO_SNDBUF, 1 << 20)
            client.settimeout(0.05)
            with contextlib.suppress(ConnectionError, TimeoutError):  # A full server turns it away.
                client.sendall(requests[n % len(requests)])
            time.sleep(gap)
        yield


def slow_filter(copies):
    """Each copy nearly matches every "Member Number N"."""
    return any_of(contains("cn", *"membernumberz") * copies)


def write_files(file, member):
    """Writes the file as shown.json, and as hidden.json with that member's city private."""
    write("shown", file, indent=2)
    entries = list(file["entries"])
    entry = entries[2 + member]
    entries[2 + member] = entry | {"privacy": entry.get("privacy", {}) | {"city": "private"}}
    write("hidden", file | {"entries": entries}, indent=2)


def check_prompt_reload(what, process, name, entries=ENTRIES):
    started = time.monotonic()
    outcome = reload(process, name)
    assert outcome == f"ok, entries: {entries}", (what, outcome)
    took = time.monotonic() - started
    print(f"beside {what}, a reload took {took:.1f} s")
    assert took < 15, what


def check_not_held_up(what, count, request, addresses=1, leaves=False, **settings):
    """The first reload has to get past the crowd's work, and the second has to see it ended."""
    in_london = search(all_of(equals("uid", "m7") + equals("city", "london")))
    with server("shown", **settings) as process, contextlib.ExitStack() as strangers:
        assert Client().ask(in_london) == (1, 0)
        strangers.enter_context(crowd(count, request, elsewhere(addresses)))
        if leaves:
            strangers.close()
        time.sleep(1)
        check_prompt_reload(what, process, "shown")
        check_prompt_reload(what, process, "hidden")
        assert Client().ask(in_london) == (0, 0), what


def look_up_m0(client, seconds=1):
    """Returns the entry's bytes, which have to come in time."""
    started = time.monotonic()
    client.socket.sendall(search(equals("uid", "m0")))
    [entry], code = client.results()
    assert code == 0 and time.monotonic() - started < seconds
    return entry


def check_not_refused(what, process, count, request, pause, addresses=1, entries=ENTRIES, seconds=1):
    """A client that came before the crowd sees m0's city withdrawn."""
    other = Client(OTHER_ADDRESS)
    assert b"London" in look_up_m0(other), what
    with crowd(count, request, elsewhere(addresses)):
        time.sleep(pause)
        check_prompt_reload(what, process, "hidden", entries)
        assert b"London" not in look_up_m0(other, seconds), what
