"""A small LDAP client for the scripts. Its tags and codes come from RFC 4511, and not from the server's tables."""
import io
import os
import socket

PORT = int(os.environ["PORT"])
HOME = "127.0.0.1"  # Clients come from here, unless they're given another address.
PEOPLE = "ou=people,dc=alumni,dc=example"

MAX_MESSAGE = 256 * 1024
ROOM = MAX_MESSAGE - 100  # What's left for one field, beside the rest of a request.
EXPANDS = "\ufdfa"  # It takes three bytes, and folds to four words.
EXPANDING_TEXT = EXPANDS * (ROOM // 3)


def element(tag, contents):
    contents = contents.encode() if isinstance(contents, str) else contents
    size = len(contents)
    length = bytes([size]) if size < 128 else b"\x84" + size.to_bytes(4, "big")
    return bytes([tag]) + length + contents


def string(text):
    return element(0x04, text)


def message(tag, fields, controls=b""):
    return element(0x30, element(0x02, b"\x01") + element(tag, fields) + (controls and element(0xA0, controls)))


def bind(name, password):
    return message(0x60, element(0x02, b"\x03") + string(name) + element(0x80, password))


def unbind():
    return message(0x42, b"")


def search(query, base=PEOPLE, attributes=b"", scope=2, size_limit=0, controls=b""):
    limit = element(0x02, size_limit.to_bytes(size_limit.bit_length() // 8 + 1, "big"))
    options = element(0x0A, bytes([scope])) + bytes.fromhex("0a0100") + limit + bytes.fromhex("020100 010100")
    return message(0x63, string(base) + options + query + element(0x30, attributes), controls)


def compare(name, attribute, value):
    return message(0x6E, string(name) + element(0x30, string(attribute) + string(value)))


def all_of(filters):
    return element(0xA0, filters)


def any_of(filters):
    return element(0xA1, filters)


def negated(query):
    return element(0xA2, query)


def present(attribute):
    return element(0x87, attribute)


def equals(attribute, value):
    return element(0xA3, string(attribute) + string(value))


def contains(attribute, *pieces):
    encoded = b"".join(element(0x81, piece) for piece in pieces)
    return element(0xA4, string(attribute) + element(0x30, encoded))


def sort_key(attribute, is_reversed=False):
    return element(0x30, string(attribute) + (element(0x81, b"\xff") if is_reversed else b""))


def sort_control(keys, is_critical=True):
    criticality = element(0x01, b"\xff" if is_critical else b"\0")
    return element(0x30, string("1.2.840.113556.1.4.473") + criticality + string(element(0x30, keys)))


ANYONE = present("objectClass")
LARGE_FILTER = any_of(ANYONE * 25)  # It's searched for on a helper thread.
BY_NAME = sort_control(sort_key("cn"))
BY_NAME_REVERSED = sort_control(sort_key("cn", is_reversed=True))


def read_element(stream):
    """Returns the tag and the contents."""
    tag, size = stream.read(2)
    return tag, stream.read(size if size < 128 else int.from_bytes(stream.read(size - 128), "big"))


def fields(encoded):
    """Returns the contents of each element in a row of them."""
    stream, found = io.BytesIO(encoded), []
    while stream.tell() < len(encoded):
        found.append(read_element(stream)[1])
    return found


def only_value(entry):
    """Reads an entry that came with one attribute, which has one value."""
    _name, attributes = fields(entry)
    [attribute] = fields(attributes)
    _type, values = fields(attribute)
    [value] = fields(values)
    return value.decode()


def sort_result(encoded_controls):
    [controls] = fields(encoded_controls)
    [control] = fields(controls)
    _oid, value = fields(control)
    [result] = fields(value)
    [code] = fields(result)
    return int.from_bytes(code, "big")


def connect(address=HOME):
    return socket.create_connection(("127.0.0.1", PORT), timeout=120, source_address=(address, 0))


class Client:
    def __init__(self, address=HOME):
        self.socket = connect(address)
        self.input = self.socket.makefile("rb")

    def close(self):
        self.input.close()
        self.socket.close()

    def results(self):
        """Returns each entry's bytes, and the result code."""
        entries = []
        while True:
            reply = io.BytesIO(read_element(self.input)[1])
            reply.read(3)  # The message's id is always in one byte, after its tag and length.
            tag, body = read_element(reply)
            if tag != 0x64:
                self.last_controls = reply.read()
                return entries, int.from_bytes(fields(body)[0], "big")
            entries.append(body)

    def answer(self):
        """Returns the number of entries and the result code."""
        entries, code = self.results()
        return len(entries), code

    def answers(self, count):
        return [self.answer() for _ in range(count)]

    def ask(self, request):
        self.socket.sendall(request)
        return self.answer()

    def sorted_names(self, controls, query=ANYONE, **options):
        """Returns each entry's cn, the result code, and the sort result."""
        self.socket.sendall(search(query, attributes=string("cn"), controls=controls, **options))
        entries, code = self.results()
        return [only_value(entry) for entry in entries], code, sort_result(self.last_controls)
