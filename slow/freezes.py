#!/usr/bin/env python3
"""Freezes copies of the server at each stage of a change, and changes those series on another copy.

It takes about a minute. It needs the program's path in PROGRAM, an empty database in DATABASE_URL,
and a free port in PORT, with the next two free too.
"""
import pathlib
import signal
import sys
import time
from concurrent.futures import ThreadPoolExecutor

sys.path.append(str(pathlib.Path(__file__).resolve().parent.parent / "test"))
from helpers import CAPTIONS, PORT, Refused, add_series_of_long_names, call, propose, psql, running_server, transaction

HEALTHY, FIRST, SECOND = PORT, PORT + 1, PORT + 2


def pin(series, speaker, port):
    return call("PATCH", f"/series/{series}/speakers/{speaker}", {"pinned_color": "white"}, port)


def state_of(series, port):
    revisions = {item["id"]: item["revision"] for item in call("GET", "/series", port=port)["items"]}
    return revisions[series], call("GET", f"/series/{series}/speakers", port=port)["items"]


def wait_until_blocked(count):
    query = "select count(*) from pg_stat_activity where wait_event_type = 'Lock'"
    for _ in range(100):
        if int(psql(query)) >= count:
            return time.sleep(1)
        time.sleep(0.1)
    raise TimeoutError("the changes didn't reach the lock")


def freeze(copy, lock, changes):
    """Holds the changes up with a lock, so that the copy stops at a known point. Returns their replies."""
    with transaction(lock):
        replies = [pool.submit(change) for change in changes]
        wait_until_blocked(len(changes))
        copy.send_signal(signal.SIGSTOP)
    return replies


def is_saved(reply):
    """A frozen change gets 503, unless it's saved after all."""
    try:
        reply.result()
    except Refused as refusal:
        assert refusal.status == 503, refusal
        return False
    return True


def upload(series, port):
    caption = {"scene": 1, "start_ms": 0, "end_ms": 900, "speaker": 1, "text": "田" * 500}
    return call("PUT", f"/series/{series}/episodes/1", {"captions": [caption] * CAPTIONS}, port)


def speakers_in(series):
    return [caption["speaker"] for caption in call("GET", f"/series/{series}/episodes/1", port=HEALTHY)["captions"]]


def run(first, second):
    reading, queued, uploading, merging, untouched = [add_series_of_long_names() for _ in range(5)]
    with ThreadPoolExecutor(4) as editors:  # Its connections then have each statement prepared.
        edit = lambda _: call("PATCH", f"/series/{reading}/speakers/2", {"alias": "Voice 2"}, FIRST)
        list(editors.map(edit, range(40)))
    merge = propose(merging, {"type": "merge", "from": 3, "into": 1})
    as_stored = speakers_in(merging)

    # The first copy freezes while it's being sent a series' captions.
    [frozen_pin] = freeze(first, "lock table caption", [lambda: pin(reading, 1, FIRST)])
    frozen_at = time.monotonic()

    # The second freezes partway through saving a large upload and a merge, and with four changes
    # waiting their turn for one series.
    frozen_upload, frozen_merge, *frozen_queue = freeze(
        second,
        f"""select from caption where series_id in ({uploading}, {merging}) and id = 50 for update;
            select from series where id = {queued} for update""",
        [lambda: upload(uploading, SECOND),
         lambda: call("POST", f"{merge}/accept", {"revision": 3}, SECOND),
         *[lambda: pin(queued, 1, SECOND)] * 4])
    second_frozen_at = time.monotonic()

    # Someone's own long transaction is left alone, and changes that wait take all the connections.
    with transaction(f"select from series where id = {untouched} for update") as session:
        time.sleep(max(frozen_at + 25 - time.monotonic(), 0))
        waiting = [pool.submit(pin, reading, 2, HEALTHY) for _ in range(20)]

        time.sleep(frozen_at + 40 - time.monotonic())
        pin(reading, 3, HEALTHY)
        time.sleep(max(second_frozen_at + 40 - time.monotonic(), 0))
        for series in [queued, uploading, merging]:
            pin(series, 3, HEALTHY)
        assert session.communicate("select 'open'; commit;")[0] == "open\n"

    first.send_signal(signal.SIGCONT)
    second.send_signal(signal.SIGCONT)
    assert all(map(is_saved, waiting)) and not is_saved(frozen_merge)
    for series, revision in [(reading, 64 + is_saved(frozen_pin)),
                             (queued, 4 + sum(map(is_saved, frozen_queue))),
                             (uploading, 4 + is_saved(frozen_upload)),
                             (merging, 4)]:
        assert state_of(series, FIRST) == state_of(series, SECOND) == state_of(series, HEALTHY)
        assert state_of(series, HEALTHY)[0] == revision

    # Each was saved whole or not at all.
    pinned = [speaker["id"] for speaker in state_of(reading, FIRST)[1] if speaker["pinned_color"]]
    assert pinned == ([1, 2, 3] if is_saved(frozen_pin) else [2, 3])
    assert speakers_in(uploading) == ([1] * CAPTIONS if is_saved(frozen_upload) else as_stored)
    assert speakers_in(merging) == as_stored
    assert call("GET", f"/series/{merging}/proposals")["items"][0]["status"] == "open"


with ThreadPoolExecutor(64) as pool, running_server(HEALTHY), \
        running_server(FIRST) as first, running_server(SECOND) as second:
    run(first, second)
