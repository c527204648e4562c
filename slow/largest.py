#!/usr/bin/env python3
"""Fills a series to its quotas, and takes it through each kind of change on the built program.

It takes a few minutes. It needs the program's path in PROGRAM, an empty database in DATABASE_URL,
a free port in PORT, and that port's http address in URL.
"""
import json
import os
import random
import subprocess
import time
import urllib.error
import urllib.request

TOKEN = "a token for the largest series"
SPEAKERS, EPISODES, CAPTIONS = 2_000, 40, 5_000
COLORS = ["white", "yellow", "cyan", "green", "magenta", "red", "blue"]
slowest = {}


def call(job, method, path, body=None, status=200):
    data = None if body is None else json.dumps(body, ensure_ascii=False).encode()
    headers = {"authorization": f"Bearer {TOKEN}", "content-type": "application/json"}
    request = urllib.request.Request(os.environ["URL"] + path, data, headers, method=method)
    start = time.monotonic()
    try:
        reply = urllib.request.urlopen(request, timeout=120)
    except urllib.error.HTTPError as refusal:
        reply = refusal
    text = reply.read().decode()
    slowest[job] = max(slowest.get(job, 0), time.monotonic() - start)
    assert reply.status == status, (job, reply.status, text[:300])
    return json.loads(text) if "json" in reply.headers.get("content-type", "") else text


def wait_until_up():
    for _ in range(300):
        try:
            return call("health", "GET", "/healthz")
        except OSError:
            time.sleep(0.1)
    raise TimeoutError("the server didn't start")


def episode(number):
    """Speakers 1 and 2 have half the lines. The first episodes have the largest scenes and words."""
    rng = random.Random(number)
    scene_size = 200 if number <= 10 else 10
    text = "😀" * 500 if number == 1 else "Words that somebody says."
    return {"captions": [
        {"scene": 1 + at // scene_size, "start_ms": 1000 * at, "end_ms": 1000 * at + 900, "text": text,
         "speaker": rng.randint(1, 2) if at % 2 == 0 or at % 200 > 195 else rng.randint(3, SPEAKERS)}
        for at in range(CAPTIONS)]}


def add_series(palette):
    series = f"/series/{call('add series', 'POST', '/series', {'title': 'Harbor', 'palette': palette}, 201)['id']}"
    for number in range(1, SPEAKERS + 1):
        speaker = {"alias": f"Voice {number}", "name": f"Name {number}",
                   "revealed_at": {"episode": 1 + number % EPISODES, "at_ms": 0}}
        call("add speaker", "POST", f"{series}/speakers", speaker, 201)
    return series


def fill(series):
    for number in range(1, EPISODES + 1):
        call("upload", "PUT", f"{series}/episodes/{number}", {**episode(number), "revision": 0})

    refused = call("add speaker", "POST", f"{series}/speakers", {"alias": "One more"}, 409)
    assert "quota" in str(refused)
    refused = call("upload", "PUT", f"{series}/episodes/99", {"captions": episode(99)["captions"][:1]}, 409)
    assert "quota" in str(refused)


def preview_and_accept(series, change):
    """Returns the captions of the whole preview."""
    proposal = f"{series}/proposals/{call('propose', 'POST', f'{series}/proposals', change, 201)['id']}"
    captions, after = [], ""
    while after is not None:
        page = call("preview", "GET", f"{proposal}/preview?limit=5000&after={after}")
        captions += page["captions"]
        after = page["next"]
    assert len(captions) == page["total_captions"]
    call("accept", "POST", f"{proposal}/accept", {"revision": page["revision"]})
    return captions


def check_episode(series, number, previewed):
    captions = call("show", "GET", f"{series}/episodes/{number}")["captions"]
    seen = {}
    for caption, sent in zip(captions, episode(number)["captions"], strict=True):
        assert all(caption[field] == sent[field] for field in ["text", "start_ms", "end_ms"])
        look = {field: caption[field] for field in ["speaker", "shown_as", "color", "label"]}
        assert previewed.get(caption["id"], look) == look
        place = (caption["scene"], caption["color"], caption["label"])
        assert seen.setdefault(place, caption["shown_as"]) == caption["shown_as"]


def change_palettes(series, episodes):
    """Every color is dropped, and then one color grows to seven, which leaves the most to repair."""
    def captions():
        return [caption for number in episodes for caption in call("show", "GET", f"{series}/episodes/{number}")["captions"]]

    before = captions()
    for palette in [["white"], COLORS[1:], ["white"], COLORS, COLORS[:4]]:
        call("palette", "PATCH", series, {"palette": palette})
        for was, now in zip(before, captions(), strict=True):
            assert now["color"] in palette and now == {**was, "color": now["color"], "label": now["label"]}


def recolor_everyone():
    """All the speakers get white by talking alone, and then meet in scenes of each size."""
    series = add_series(COLORS)
    for number, scene_size in enumerate([1, 2, 7, 100], 1):
        order = random.Random(number).choices(range(1, SPEAKERS + 1), k=CAPTIONS - SPEAKERS)
        captions = [{"scene": 1 + at // scene_size, "start_ms": at, "end_ms": at + 1, "text": "Hi.", "speaker": speaker}
                    for at, speaker in enumerate([*range(1, SPEAKERS + 1), *order])]
        call("upload that recolors", "PUT", f"{series}/episodes/{number}", {"captions": captions})
    change_palettes(series, [1, 4])


def run():
    wait_until_up()
    recolor_everyone()
    series = add_series(["white", "yellow", "cyan", "green"])
    fill(series)
    change_palettes(series, [1, EPISODES])
    call("pin", "PATCH", f"{series}/speakers/1", {"pinned_color": "green"})
    assert "not_in_palette" in str(call("palette", "PATCH", series, {"palette": ["white"]}, 409))

    merge = {"type": "merge", "from": 2, "into": 1}
    assert "names_differ" in str(call("propose", "POST", f"{series}/proposals", merge, 409))
    call("edit", "PATCH", f"{series}/speakers/2", {"name": None})

    # Speaker 2 has the later reveal, and "Voice 1" has a word of "Name 1" in it.
    assert "spoiler" in str(call("propose", "POST", f"{series}/proposals", merge, 409))
    call("edit", "PATCH", f"{series}/speakers/1", {"alias": "Stranger"})

    merged = preview_and_accept(series, merge)
    previewed = {caption["id"]: caption["after"] for caption in merged}
    for number in [1, 2, EPISODES]:
        check_episode(series, number, previewed)

    stale = {**episode(1), "revision": SPEAKERS + EPISODES}
    assert "stale_episode" in str(call("upload", "PUT", f"{series}/episodes/1", stale, 409))

    moved = [caption["id"] for caption in merged if caption["before"]["speaker"] == 2]
    assert len(moved) > 45_000
    preview_and_accept(series, {"type": "split", "from": 1, "captions": moved, "new_speaker": {"alias": "Twin"}})

    twin = SPEAKERS + 1
    call("edit", "PATCH", f"{series}/speakers/{twin}", {"revealed_at": {"episode": 2, "at_ms": 2_500_000}})
    disguised = preview_and_accept(series, {"type": "disguise", "from": twin, "into": 1})
    assert sum(caption["after"]["shown_as"] != caption["after"]["speaker"] for caption in disguised) > 45_000
    for number in [1, 2, EPISODES]:
        check_episode(series, number, {caption["id"]: caption["after"] for caption in disguised})

    call("edit", "PATCH", f"{series}/speakers/{twin}", {"revealed_at": {"episode": 20, "at_ms": 0}})
    assert call("export", "GET", f"{series}/episodes/1/captions.vtt").count(" --> ") == CAPTIONS
    assert len(call("list", "GET", f"{series}/speakers")["items"]) == SPEAKERS
    assert len(call("list", "GET", f"{series}/episodes")["items"]) == EPISODES
    assert len(call("list", "GET", f"{series}/proposals")["items"]) == 3
    assert "stale_episode" in str(call("delete", "DELETE", f"{series}/episodes/1?revision={stale['revision']}", status=409))
    current = call("show", "GET", f"{series}/episodes/1")["revision"]
    call("delete", "DELETE", f"{series}/episodes/1?revision={current}")
    call("delete", "DELETE", f"{series}/episodes/2")


server = subprocess.Popen([os.environ["PROGRAM"]], env={**os.environ, "ADMIN_TOKEN": TOKEN})
try:
    run()
finally:
    server.terminate()
    server.wait()
    for job, seconds in slowest.items():
        print(f"slowest {job}: {seconds:.2f} s")
