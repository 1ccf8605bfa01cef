#!/usr/bin/env python3
"""Checks that who is admitted doesn't depend on a hidden value, even while its member is being sent it."""
from client import ANYONE, PEOPLE, Client, bind, search
from directories import example, write
from harness import MEMORY, server

ADA = f"uid=ada,{PEOPLE}"
WHOLE_ENTRY = search(ANYONE, base=ADA, scope=0)


def answers_to_strangers(mail):
    """Ada asks for her entry on 20 connections, and reads nothing. Then 260 strangers ask for it, and stay."""
    file = example()
    file["entries"][2]["attributes"]["mail"] = mail
    write("example", file)
    with server("example", STET_MEMORY=MEMORY):
        adas = [Client() for _ in range(20)]
        for ada in adas:
            assert ada.ask(bind(ADA, "ada-example-password")) == (0, 0)
            ada.socket.sendall(WHOLE_ENTRY)

        strangers, answers = [], []
        for _ in range(260):
            stranger = Client()
            stranger.socket.sendall(WHOLE_ENTRY)
            answers.append(stranger.results())
            strangers.append(stranger)

        for client in adas + strangers:
            client.close()
    return answers


answers = answers_to_strangers(["x"])
assert answers_to_strangers(["y" * 300] * 100_000) == answers

[entry], _ = answers[0]
assert b"London" in entry and b"mail" not in entry
assert answers == [([entry], 0)] * 180 + [([], 51)] * 80
