#!/usr/bin/env python3
"""Changes series that are within every quota, but have big casts who meet in crowded scenes."""
import os
import random
import signal
import time
from concurrent.futures import ThreadPoolExecutor

from helpers import (CAPTIONS, COLORS, EPISODES, SPEAKERS, add_series, call, insert, propose, psql, refused,
                     running_server, transaction)

CROWD = 100
LAST_EPISODE = 99_999


def add_full_cast(palette, color_of=lambda speaker: "white"):
    series = add_series(palette)
    insert("speaker (series_id, id, alias, color, is_pinned)",
           [(series, id, f"Voice {id}", color_of(id), False) for id in range(1, SPEAKERS + 1)],
           f"update series set next_speaker = {SPEAKERS + 1} where id = {series}")
    return series


def scenes_of(size, cast, rng):
    """Returns a full episode, in which everyone in a scene has one caption."""
    return [rng.sample(cast, size) for _ in range(CAPTIONS // size)]


def upload(series, episode, scenes, **fields):
    return call("PUT", f"/series/{series}/episodes/{episode}", {**fields, "captions": [
        {"scene": number, "start_ms": number, "end_ms": number + 900, "speaker": speaker, "text": "Hi."}
        for number, scene in enumerate(scenes, 1) for speaker in scene]})


def carry_out(series, kind, source, target):
    proposal = propose(series, {"type": kind, "from": source, "into": target})
    revision = call("GET", f"{proposal}/preview")["revision"]
    call("POST", f"{proposal}/accept", {"revision": revision})


def change_palette(series, palette):
    recolored = call("PATCH", f"/series/{series}", {"palette": palette})["recolored"]
    assert {speaker["color"] for speaker in call("GET", f"/series/{series}/speakers")["items"]} == set(palette)
    return recolored


def many_move_while_many_cannot():
    """Half the cast have run out of colors. The others speak alone, and then meet in pairs."""
    series, rng = add_full_cast(COLORS[:4]), random.Random(1)
    for episode in [1, 2, 3]:
        upload(series, episode, scenes_of(CROWD, range(1, 1001), rng))
    upload(series, 4, [[id] for id in range(1001, 2001)])
    recolored = upload(series, 5, [[id, id + 1] for id in range(1001, 2001, 2)])["recolored"]
    assert recolored == [{"speaker": id, "from": "white", "to": "yellow"} for id in range(1002, 2001, 2)]

    change_palette(series, ["white"])
    change_palette(series, COLORS)


def every_scene_is_full():
    series, rng = add_full_cast(COLORS, lambda id: COLORS[id % 7]), random.Random(2)
    cast = range(1, SPEAKERS + 1)
    lines = [(episode, number, speaker) for episode in range(1, EPISODES)
             for number, scene in enumerate(scenes_of(CROWD, cast, rng), 1) for speaker in scene]
    insert("caption (series_id, id, episode, scene, speaker, start_ms, end_ms, text)",
           [(series, id, *line, 0, 900, "Hi.") for id, line in enumerate(lines, 1)],
           f"update series set next_caption = {len(lines) + 1} where id = {series}")

    upload(series, EPISODES, scenes_of(CROWD, cast, rng))
    change_palette(series, ["white"])
    assert len(change_palette(series, COLORS[1:])) == SPEAKERS
    carry_out(series, "merge", 2, 1)
    call("DELETE", f"/series/{series}/episodes/1")
    return series


def nearly_everyone_is_a_disguise(series):
    """In that full series, all but three speakers are disguises of speaker 1, with the longest labels."""
    psql(f"""
        update speaker set alias = (select string_agg(chr(20000 + (id::int + n * n) % 9000), '' order by n)
                                    from generate_series(1, 60) n),
          reveal_episode = 2 + id % {EPISODES}, reveal_ms = 0, disguise_of = case when id > 4 then 1 end
        where series_id = {series} and id > 3;
        update speaker set name = (select string_agg(chr(30000 + n), '') from generate_series(1, 60) n)
        where series_id = {series} and id = 1""")

    carry_out(series, "disguise", 4, 1)
    carry_out(series, "merge", 1, 3)
    call("PATCH", f"/series/{series}/speakers/5", {"disguise_of": None})
    speakers = {speaker["id"]: speaker for speaker in call("GET", f"/series/{series}/speakers")["items"]}
    assert [id for id in speakers if speakers[id]["disguise_of"] != 3] == [3, 5]
    for caption in call("GET", f"/series/{series}/episodes/20")["captions"]:
        speaker = speakers[caption["speaker"]]
        is_unmasked = speaker["disguise_of"] and speaker["revealed_at"]["episode"] <= 20
        assert caption["shown_as"] == (3 if is_unmasked else speaker["id"])


def a_merge_changes_the_most_episodes():
    """Speaker 2 has a caption in every episode that there can be, but the first."""
    series = add_full_cast(COLORS)
    insert("caption (series_id, id, episode, scene, speaker, start_ms, end_ms, text)",
           [(series, id, id, 1, 2, 0, 900, "Hi.") for id in range(2, LAST_EPISODE + 1)],
           f"update series set next_caption = {LAST_EPISODE + 1} where id = {series}")

    carry_out(series, "merge", 2, 1)
    assert upload(series, 1, [[1]], revision=0)["revision"] == 2
    with refused("stale_episode"):
        upload(series, LAST_EPISODE, [[1]], revision=0)
    assert upload(series, LAST_EPISODE, [[1]], revision=1)["revision"] == 3


def cpu_seconds():
    with open(f"/proc/{server.pid}/stat") as stat:
        user, system = stat.read().rsplit(")", 1)[1].split()[11:13]
    return (int(user) + int(system)) / os.sysconf("SC_CLK_TCK")


def cost_of_uploads(palette, episodes):
    series, start = add_full_cast(palette), cpu_seconds()
    for number, scenes in enumerate(episodes, 1):
        upload(series, number, scenes)
    return cpu_seconds() - start


def any_episode(rng):
    first, last = rng.choice([(1, SPEAKERS), (1, SPEAKERS // 2), (SPEAKERS // 2 + 1, SPEAKERS)])
    return scenes_of(rng.choice([1, 2, 7, 30, CROWD, CROWD]), range(first, last + 1), rng)


def no_shape_is_much_slower():
    """Who meets whom mustn't multiply the work. The comparison is with two people who say it all."""
    plain = cost_of_uploads(COLORS, [scenes_of(2, [1, 2], random.Random(0))] * 6)
    for seed in range(8):
        rng = random.Random(seed)
        cost = cost_of_uploads(COLORS[:rng.choice([2, 4, 7])], [any_episode(rng) for _ in range(6)])
        assert cost < 4 * plain, f"seed {seed} took {cost / plain:.0f} times as long"


def a_slow_change_is_saved():
    """The server is paused for 5 s while it works out a change, as if its machine were slow or busy."""
    series = add_full_cast(COLORS)
    with ThreadPoolExecutor() as pool:
        with transaction(f"select from series where id = {series} for update"):
            reply = pool.submit(upload, series, 1, [[1, 2]])
            time.sleep(1)
            server.send_signal(signal.SIGSTOP)

        # The server's transaction now has the lock, and sits idle.
        time.sleep(5)
        server.send_signal(signal.SIGCONT)
        assert reply.result()["revision"] == 1


with running_server() as server:
    no_shape_is_much_slower()
    a_slow_change_is_saved()
    many_move_while_many_cannot()
    nearly_everyone_is_a_disguise(every_scene_is_full())
    a_merge_changes_the_most_episodes()
