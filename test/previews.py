#!/usr/bin/env python3
"""Previews proposals that change nearly every caption of a full series, with the longest labels."""
from helpers import (CAPTIONS, EPISODES, LONG_NAMES, SPEAKERS, add_series, add_series_of_long_names, call, insert,
                     insert_full_series, propose, running_server)


def a_merge_of_long_names_is_previewed():
    proposal = propose(add_series_of_long_names(), {"type": "merge", "from": 2, "into": 1})
    for limit in [1, 5_000]:
        page = call("GET", f"{proposal}/preview?limit={limit}")
        assert (len(page["captions"]), page["total_captions"]) == (limit, 196_000)
        assert all((caption["before"]["label"], caption["after"]["label"]) == (LONG_NAMES[2], LONG_NAMES[1])
                   for caption in page["captions"])


def longest_label(number):
    """Nearly all of its 60 characters take four bytes, and each is a word. The apostrophe gives it two readings."""
    return "\u02bc" + "".join(chr(0x20000 + (number + at * at) % 40_000) for at in range(58)) + chr(0x30000 + number)


def whatever_can_be_accepted_can_be_previewed():
    """Everything is at its limit at once: the cast, the captions, the labels, and the words of a page.

    Speaker 2 has all but one caption of each episode, so each proposal changes nearly every label.
    """
    series, total = add_series(["white"]), EPISODES * CAPTIONS
    insert("speaker (series_id, id, alias, name, reveal_episode, reveal_ms, color, is_pinned)",
           [(series, id, longest_label(id), longest_label(SPEAKERS + id), 20, 0, "white", False)
            for id in range(1, SPEAKERS + 1)],
           f"""update speaker set name = null where series_id = {series} and id = 2;
               update series set next_speaker = {SPEAKERS + 1} where id = {series}""")
    insert_full_series(series, lambda at: (1, 2 if at % CAPTIONS else 3, "😀" * 500 if at < 2 * CAPTIONS else "Hi."))

    moved = [at + 1 for at in range(total) if at % CAPTIONS]
    twin = {"alias": "😀" * 59 + "a", "revealed_at": {"episode": 1, "at_ms": 0}}
    for change in [{"type": "merge", "from": 2, "into": 1},
                   {"type": "split", "from": 1, "captions": moved, "new_speaker": twin},
                   {"type": "disguise", "from": SPEAKERS + 1, "into": 1}]:
        proposal = propose(series, change)
        page = call("GET", f"{proposal}/preview?limit=5000")
        assert [caption["id"] for caption in page["captions"]] == moved[:5_000]
        assert page["total_captions"] == len(moved)
        call("POST", f"{proposal}/accept", {"revision": page["revision"]})


with running_server():
    whatever_can_be_accepted_can_be_previewed()
    a_merge_of_long_names_is_previewed()
