"""What the scripts share: a small LDAP client, a large directory, and the built server."""
import contextlib
import io
import json
import os
import re
import shutil
import signal
import socket
import subprocess
import time
from pathlib import Path

MEMBERS = 100_000
MEMORY = "1500M"  # what README.md asks for
TOP = "dc=example"
PROGRAM, PORT = os.environ["PROGRAM"], int(os.environ["PORT"])


def element(tag, contents):
    contents = contents.encode() if isinstance(contents, str) else contents
    size = len(contents)
    length = bytes([size]) if size < 128 else b"\x84" + size.to_bytes(4, "big")
    return bytes([tag]) + length + contents


def string(text):
    return element(0x04, text)


def message(tag, fields, controls=b""):
    return element(0x30, element(0x02, b"\x01") + element(tag, fields) + (controls and element(0xA0, controls)))


def bind(name, password):
    return message(0x60, element(0x02, b"\x03") + string(name) + element(0x80, password))


def search(query, base=TOP, attributes=b"", scope=2, size_limit=0, controls=b""):
    limit = element(0x02, size_limit.to_bytes(size_limit.bit_length() // 8 + 1, "big"))
    options = element(0x0A, bytes([scope])) + bytes.fromhex("0a0100") + limit + bytes.fromhex("020100 010100")
    return message(0x63, string(base) + options + query + element(0x30, attributes), controls)


def compare(name, attribute, value):
    return message(0x6E, string(name) + element(0x30, string(attribute) + string(value)))


def equals(attribute, value):
    return element(0xA3, string(attribute) + string(value))


def contains(attribute, *pieces):
    encoded = b"".join(element(0x81, piece) for piece in pieces)
    return element(0xA4, string(attribute) + element(0x30, encoded))


def sort_key(attribute, is_reversed=False):
    return element(0x30, string(attribute) + (element(0x81, b"\xff") if is_reversed else b""))


def sort_control(keys, is_critical=True):
    criticality = element(0x01, b"\xff" if is_critical else b"\0")
    return element(0x30, string("1.2.840.113556.1.4.473") + criticality + string(element(0x30, keys)))


def read_header(stream):
    tag, size = stream.read(2)
    return tag, size if size < 128 else int.from_bytes(stream.read(size - 128), "big")


class Client:
    def __init__(self, address="127.0.0.1"):
        self.socket = socket.create_connection(("127.0.0.1", PORT), timeout=120, source_address=(address, 0))
        self.input = self.socket.makefile("rb")

    def results(self):
        """Returns each entry's bytes, and the result code."""
        entries = []
        while True:
            reply = io.BytesIO(self.input.read(read_header(self.input)[1]))
            reply.read(3)  # the message's id
            tag, size = read_header(reply)
            body = reply.read(size)
            if tag != 0x64:
                self.last_controls = reply.read()
                return entries, body[2]
            entries.append(body)

    def answer(self):
        """Returns the number of entries and the result code."""
        entries, code = self.results()
        return len(entries), code

    def answers(self, count):
        return [self.answer() for _ in range(count)]

    def ask(self, request):
        self.socket.sendall(request)
        return self.answer()


def write_directory(path="alumni.json", public_city=None, members=MEMBERS):
    password_hash = subprocess.check_output([PROGRAM, "hash-password"], input="a long password", text=True)
    entries = [{"name": TOP, "attributes": {"dc": ["example"]}}]
    for n in range(members):
        attributes = {"uid": [f"m{n}"], "cn": [f"Member Number {n}"], "city": [public_city or f"City {n % 100}"]}
        attributes["employer"] = ["Secret Works"]
        entries.append({"name": f"uid=m{n},{TOP}", "password_hash": password_hash.strip(), "attributes": attributes})
    levels = {"dc": "public", "uid": "public", "cn": "public", "city": "members", "employer": "private"}
    if public_city:
        levels["city"] = "public"
    with open(path, "w") as file:
        json.dump({"attributes": levels, "entries": entries}, file)


@contextlib.contextmanager
def server(runs_out_of_memory=False, **settings):
    """Pass None as `runs_out_of_memory` to find out whether it does."""
    command = [PROGRAM, "serve", "--directory", "alumni.json", "--listen", f"127.0.0.1:{PORT}"]
    with open("log", "w") as log:
        process = subprocess.Popen(command, stdout=subprocess.PIPE, stderr=log, text=True, env=os.environ | settings)
    with process:
        try:
            assert process.stdout.readline().startswith("listening on")
            yield process
        finally:
            process.terminate()

    # The runtime logs each connection or reload that it ends for a lack of memory.
    logged = Path("log").read_text()
    assert process.returncode == 0, logged
    assert runs_out_of_memory is None or logged.count("task stopped") == int(runs_out_of_memory), logged


def put_in_place(name):
    shutil.copy(f"{name}.json", "next.json")
    os.rename("next.json", "alumni.json")


def outcomes():
    found = re.findall(r"^reload (\d+): (.*)\n", Path("log").read_text(), re.MULTILINE)
    assert [int(number) for number, _ in found] == list(range(1, len(found) + 1)), found
    return [outcome for _, outcome in found]


def wait_until(condition):
    deadline = time.monotonic() + 60
    while not condition():
        assert time.monotonic() < deadline, Path("log").read_text()
        time.sleep(0.005)


def reload(process, name):
    """Returns the reload's line, without its number."""
    earlier = len(outcomes())
    put_in_place(name)
    process.send_signal(signal.SIGHUP)
    wait_until(lambda: len(outcomes()) > earlier)
    return outcomes()[earlier]
