#!/usr/bin/env python3
"""Previews proposals that change nearly every caption of a full series, with the longest labels."""
from helpers import CAPTIONS, call, insert_full_series, running_server


def add_series():
    return call("POST", "/series", {"title": "Harbor", "palette": ["white"]})["id"]


def propose(series, change):
    return f"/series/{series}/proposals/{call('POST', f'/series/{series}/proposals', change)['id']}"


def a_merge_of_long_names_is_previewed():
    series, names = add_series(), {id: chr(0x20000 + id) * 60 for id in [1, 2, 3]}
    for id, name in names.items():
        call("POST", f"/series/{series}/speakers", {"alias": f"Voice {id}", "name": name})
    insert_full_series(series, lambda at: (1 + at % CAPTIONS // 50, 3 if at % 50 == 49 else 2, "Hi."))

    proposal = propose(series, {"type": "merge", "from": 2, "into": 1})
    for limit in [1, 5_000]:
        page = call("GET", f"{proposal}/preview?limit={limit}")
        assert (len(page["captions"]), page["total_captions"]) == (limit, 196_000)
        assert all((caption["before"]["label"], caption["after"]["label"]) == (names[2], names[1])
                   for caption in page["captions"])


with running_server():
    a_merge_of_long_names_is_previewed()
