#!/usr/bin/env python3
"""Fills a series to its quotas, and takes it through each kind of change on the built program.

It takes a few minutes. It needs the program's path in PROGRAM, an empty database in DATABASE_URL,
and a free port in PORT.
"""
import pathlib
import random
import sys
import time

sys.path.append(str(pathlib.Path(__file__).resolve().parent.parent / "test"))
from helpers import CAPTIONS, COLORS, EPISODES, SPEAKERS, call, refused, running_server

slowest = {}


def timed(job, method, path, body=None, status=200):
    start = time.monotonic()
    try:
        return call(method, path, body, status=status)
    finally:
        slowest[job] = max(slowest.get(job, 0), time.monotonic() - start)


def episode(number):
    """Speakers 1 and 2 have half the lines. The first episodes have the largest scenes and words."""
    rng = random.Random(number)
    scene_size = 200 if number <= 10 else 10
    text = "😀" * 500 if number == 1 else "Words that somebody says."
    return {"captions": [
        {"scene": 1 + at // scene_size, "start_ms": 1000 * at, "end_ms": 1000 * at + 900, "text": text,
         "speaker": rng.randint(1, 2) if at % 2 == 0 or at % 200 > 195 else rng.randint(3, SPEAKERS)}
        for at in range(CAPTIONS)]}


def add_full_cast(palette):
    series = f"/series/{timed('add series', 'POST', '/series', {'title': 'Harbor', 'palette': palette}, 201)['id']}"
    for number in range(1, SPEAKERS + 1):
        speaker = {"alias": f"Voice {number}", "name": f"Name {number}",
                   "revealed_at": {"episode": 1 + number % EPISODES, "at_ms": 0}}
        timed("add speaker", "POST", f"{series}/speakers", speaker, 201)
    return series


def fill(series):
    for number in range(1, EPISODES + 1):
        timed("upload", "PUT", f"{series}/episodes/{number}", {**episode(number), "revision": 0})

    with refused("quota"):
        timed("add speaker", "POST", f"{series}/speakers", {"alias": "One more"})
    with refused("quota"):
        timed("upload", "PUT", f"{series}/episodes/99", {"captions": episode(99)["captions"][:1]})


def preview_and_accept(series, change):
    """Returns the captions of the whole preview."""
    proposal = f"{series}/proposals/{timed('propose', 'POST', f'{series}/proposals', change, 201)['id']}"
    captions, after = [], ""
    while after is not None:
        page = timed("preview", "GET", f"{proposal}/preview?limit=5000&after={after}")
        captions += page["captions"]
        after = page["next"]
    assert len(captions) == page["total_captions"]
    timed("accept", "POST", f"{proposal}/accept", {"revision": page["revision"]})
    return captions


def check_episode(series, number, previewed):
    captions = timed("show", "GET", f"{series}/episodes/{number}")["captions"]
    seen = {}
    for caption, sent in zip(captions, episode(number)["captions"], strict=True):
        assert all(caption[field] == sent[field] for field in ["text", "start_ms", "end_ms"])
        look = {field: caption[field] for field in ["speaker", "shown_as", "color", "label"]}
        assert previewed.get(caption["id"], look) == look
        place = (caption["scene"], caption["color"], caption["label"])
        assert seen.setdefault(place, caption["shown_as"]) == caption["shown_as"]


def change_palettes(series, episodes):
    """Every color is dropped, and then one color grows to seven, which leaves the most to repair."""
    def captions():
        return [caption for number in episodes for caption in timed("show", "GET", f"{series}/episodes/{number}")["captions"]]

    before = captions()
    for palette in [["white"], COLORS[1:], ["white"], COLORS, COLORS[:4]]:
        timed("palette", "PATCH", series, {"palette": palette})
        for was, now in zip(before, captions(), strict=True):
            assert now["color"] in palette and now == {**was, "color": now["color"], "label": now["label"]}


def recolor_everyone():
    """All the speakers get white by talking alone, and then meet in scenes of each size."""
    series = add_full_cast(COLORS)
    for number, scene_size in enumerate([1, 2, 7, 100], 1):
        order = random.Random(number).choices(range(1, SPEAKERS + 1), k=CAPTIONS - SPEAKERS)
        captions = [{"scene": 1 + at // scene_size, "start_ms": at, "end_ms": at + 1, "text": "Hi.", "speaker": speaker}
                    for at, speaker in enumerate([*range(1, SPEAKERS + 1), *order])]
        timed("upload that recolors", "PUT", f"{series}/episodes/{number}", {"captions": captions})
    change_palettes(series, [1, 4])


def run():
    recolor_everyone()
    series = add_full_cast(["white", "yellow", "cyan", "green"])
    fill(series)
    change_palettes(series, [1, EPISODES])
    timed("pin", "PATCH", f"{series}/speakers/1", {"pinned_color": "green"})
    with refused("not_in_palette"):
        timed("palette", "PATCH", series, {"palette": ["white"]})

    merge = {"type": "merge", "from": 2, "into": 1}
    with refused("names_differ"):
        timed("propose", "POST", f"{series}/proposals", merge)
    timed("edit", "PATCH", f"{series}/speakers/2", {"name": None})

    # Speaker 2 has the later reveal, and "Voice 1" has a word of "Name 1" in it.
    with refused("spoiler"):
        timed("propose", "POST", f"{series}/proposals", merge)
    timed("edit", "PATCH", f"{series}/speakers/1", {"alias": "Stranger"})

    merged = preview_and_accept(series, merge)
    previewed = {caption["id"]: caption["after"] for caption in merged}
    for number in [1, 2, EPISODES]:
        check_episode(series, number, previewed)

    stale = {**episode(1), "revision": SPEAKERS + EPISODES}
    with refused("stale_episode"):
        timed("upload", "PUT", f"{series}/episodes/1", stale)

    moved = [caption["id"] for caption in merged if caption["before"]["speaker"] == 2]
    assert len(moved) > 45_000
    preview_and_accept(series, {"type": "split", "from": 1, "captions": moved, "new_speaker": {"alias": "Twin"}})

    twin = SPEAKERS + 1
    timed("edit", "PATCH", f"{series}/speakers/{twin}", {"revealed_at": {"episode": 2, "at_ms": 2_500_000}})
    disguised = preview_and_accept(series, {"type": "disguise", "from": twin, "into": 1})
    assert sum(caption["after"]["shown_as"] != caption["after"]["speaker"] for caption in disguised) > 45_000
    for number in [1, 2, EPISODES]:
        check_episode(series, number, {caption["id"]: caption["after"] for caption in disguised})

    timed("edit", "PATCH", f"{series}/speakers/{twin}", {"revealed_at": {"episode": 20, "at_ms": 0}})
    assert timed("export", "GET", f"{series}/episodes/1/captions.vtt").count(" --> ") == CAPTIONS
    assert len(timed("list", "GET", f"{series}/speakers")["items"]) == SPEAKERS
    assert len(timed("list", "GET", f"{series}/episodes")["items"]) == EPISODES
    assert len(timed("list", "GET", f"{series}/proposals")["items"]) == 3
    with refused("stale_episode"):
        timed("delete", "DELETE", f"{series}/episodes/1?revision={stale['revision']}")
    current = timed("show", "GET", f"{series}/episodes/1")["revision"]
    timed("delete", "DELETE", f"{series}/episodes/1?revision={current}")
    timed("delete", "DELETE", f"{series}/episodes/2")


try:
    with running_server():
        run()
finally:
    for job, seconds in slowest.items():
        print(f"slowest {job}: {seconds:.2f} s")
