#!/usr/bin/env python3
"""Freezes one of two copies of the server in the middle of a change, and changes that series on the other.

It takes about a minute. It needs the program's path in PROGRAM, an empty database in DATABASE_URL,
and a free port in PORT, with the next one free too.
"""
import contextlib
import pathlib
import signal
import subprocess
import sys
import time
from concurrent.futures import ThreadPoolExecutor

sys.path.append(str(pathlib.Path(__file__).resolve().parent.parent / "test"))
from helpers import CAPTIONS, PORT, PSQL, call, insert_full_series, running_server

FROZEN, HEALTHY = PORT, PORT + 1


def add_full_series():
    series = call("POST", "/series", {"title": "Harbor", "palette": ["white"]})["id"]
    for id in [1, 2, 3]:
        call("POST", f"/series/{series}/speakers", {"alias": f"Voice {id}", "name": chr(0x20000 + id) * 60})
    insert_full_series(series, lambda at: (1 + at % CAPTIONS // 50, 3 if at % 50 == 49 else 2, "Hi."))
    return series


def pin(series, speaker, port):
    return call("PATCH", f"/series/{series}/speakers/{speaker}", {"pinned_color": "white"}, port)


@contextlib.contextmanager
def transaction(statement):
    """Runs a statement in psql, and keeps its locks until the block ends."""
    with subprocess.Popen(PSQL, stdin=subprocess.PIPE, stdout=subprocess.PIPE, text=True) as session:
        print(f"begin; {statement}; select 1;", file=session.stdin, flush=True)
        session.stdout.readline()
        yield session


def state_of(series, port):
    revisions = {item["id"]: item["revision"] for item in call("GET", "/series", port=port)["items"]}
    return revisions[series], call("GET", f"/series/{series}/speakers", port=port)["items"]


def frozen_while_it_is_sent_the_captions(copy, pool):
    series = add_full_series()
    with ThreadPoolExecutor(4) as editors:  # Its connections then have each statement prepared.
        list(editors.map(lambda _: call("PATCH", f"/series/{series}/speakers/2", {"alias": "Voice 2"}), range(40)))

    with transaction("lock table caption"):
        frozen_pin = pool.submit(pin, series, 1, FROZEN)
        time.sleep(1)
        copy.send_signal(signal.SIGSTOP)

    time.sleep(40)
    assert pin(series, 3, HEALTHY)["revision"] == 44

    copy.send_signal(signal.SIGCONT)
    was_saved = frozen_pin.exception() is None
    revision, speakers = state_of(series, FROZEN)
    assert (revision, speakers) == state_of(series, HEALTHY) and revision == 44 + was_saved
    assert [speaker["pinned_color"] == "white" for speaker in speakers] == [was_saved, False, True]


with ThreadPoolExecutor(64) as pool, running_server(FROZEN) as copy, running_server(HEALTHY):
    frozen_while_it_is_sent_the_captions(copy, pool)
