"""Large directory files for the scripts. Each is the example, with other members."""
import functools
import json
import random
import subprocess
from pathlib import Path

from client import PEOPLE
from harness import PROGRAM

MEMBERS = 100_000
ENTRIES = MEMBERS + 2  # The top entry and ou=people come first.
PASSWORD = "a long password"
GROUP = f"cn=everyone,{PEOPLE}"


def example():
    return json.loads((Path(__file__).parent / "../example/alumni.json").read_text())


def member_name(n):
    return f"uid=m{n},{PEOPLE}"


def directory(members, **levels):
    """Gives the members the uids m0, m1 and so on. `levels` adds to the example's declarations, or changes them."""
    file = example()
    file["attributes"] |= levels
    file["entries"][2:] = [
        member | {"name": member_name(n), "attributes": member["attributes"] | {"uid": [f"m{n}"]}}
        for n, member in enumerate(members)
    ]
    return file


@functools.cache
def password_hash():
    """Every file has the same one, so that members stay signed in across a reload."""
    return subprocess.check_output([PROGRAM, "hash-password"], input=PASSWORD, text=True).strip()


def numbered_members(city=None, count=MEMBERS):
    """Without a city for them all, they're spread over a hundred."""
    return ({"attributes": {"cn": [f"Member Number {n}"], "city": [city or f"City {n % 100}"]}} for n in range(count))


def with_secrets(members):
    """Gives each a password, and an employer that they only see once they've signed in."""
    for member in members:
        attributes = member["attributes"] | {"employer": ["Secret Works"]}
        yield {"password_hash": password_hash(), "attributes": attributes, "privacy": {"employer": "private"}}


def copied_members():
    """Copies of Ada, Ben and Cleo in turn."""
    originals = example()["entries"][2:]
    return (originals[n % 3] for n in range(MEMBERS))


def names_in_order(count):
    return [f"Member {n:07}" for n in range(count)]


def shuffled_members(names):
    return ({"attributes": {"cn": [name]}} for name in random.Random(1).sample(names, len(names)))


def unused_attributes(count):
    return {f"unused{n}": "public" for n in range(count)}


def with_group(file):
    """Adds one large entry, which lists every member."""
    names = [member["name"] for member in file["entries"][2:]]
    group = {"name": GROUP, "attributes": {"cn": ["everyone"], "member": names}}
    return {"attributes": file["attributes"] | {"member": "public"}, "entries": file["entries"] + [group]}


def write(name, file, indent=None):
    Path(f"{name}.json").write_text(json.dumps(file, indent=indent))
