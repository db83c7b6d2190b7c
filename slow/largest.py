#!/usr/bin/env python3
"""Fills one library to every limit at once, and times each route on it.

Usage: slow/largest.py PROGRAM [LINES SYLLABLES STYLES TAKES]

Run it with 1 for STYLES too, since each page of cuts then has to read every take.
"""
import os
import pathlib
import random
import subprocess
import sys
import tempfile
import time
from concurrent.futures import ThreadPoolExecutor

sys.path.insert(0, str(pathlib.Path(__file__).parent.parent / "test"))
from harness import Server

PROGRAM = os.path.abspath(sys.argv[1])
LINES, SYLLABLES, STYLES, TAKES = map(int, sys.argv[2:] or [10_000, 200, 256, 50_000])
PORT = os.environ.get("PORT", "8097")
PITCHES = ["A3", "D4", "G4", "C5"][:STYLES]
MOODS = STYLES // len(PITCHES)


def timed(method, path, body=None, status=200):
    began = time.monotonic()
    reply = server.call(method, library + path, body, status)
    print(f"{time.monotonic() - began:7.3f} s  {method} {path}", flush=True)
    return reply


def random_line():
    """Every syllable has three sounds."""
    initials = [initial for initial in range(19) if initial != 11]
    spoken = "".join(
        chr(0xAC00 + (random.choice(initials) * 21 + random.randrange(21)) * 28 + final)
        for final in random.choices([1, 4, 7, 8, 16, 17, 21], k=SYLLABLES)
    )
    return {"text": spoken * 2, "pronunciation": spoken}


def slate(number):
    mood, pitch = divmod(number % STYLES, len(PITCHES))
    return {"line_id": line_ids[number % LINES], "pitch": PITCHES[pitch], "mood": moods[mood]}


def review_in_parts(number, size):
    """The takes lie end to end in one recording, and each sound has 100 ms."""
    start = number * 300 * SYLLABLES
    parts = [
        {"verdict": "accepted", "first_sound": at, "last_sound": at + size - 1}
        | {"start_ms": start + at * 100, "end_ms": start + (at + size) * 100}
        for at in range(0, 3 * SYLLABLES, size)
    ]
    return {"recording": "a" * 1000, "parts": parts}


def start_take(number):
    return server.call("POST", f"{library}/takes", slate(number), 201)["id"]


def accept(number):
    server.call("PUT", f"{library}/takes/{take_ids[number]}/review", review_in_parts(number, 3 * SYLLABLES))


def send_timings(number):
    review = review_in_parts(number, 3 * SYLLABLES)
    [part] = review["parts"]
    starts = range(part["start_ms"], part["end_ms"], 100)
    lengths = random.choices(range(1, 101), k=len(starts))
    part["timings"] = [{"start_ms": start, "end_ms": start + length} for start, length in zip(starts, lengths)]
    server.call("PUT", f"{library}/takes/{take_ids[number]}/review", review)


def time_cuts(query):
    """Reads every page, and returns how many cuts there are."""
    began, cursor, count = time.monotonic(), "", 0
    while cursor is not None:
        page = server.call("GET", f"{library}/cuts?{query}&from={cursor}")
        cursor, count = page["next"], count + len(page["items"])
    seconds = time.monotonic() - began
    print(f"{seconds:7.3f} s  GET /cuts?{query}, all {count} of them", flush=True)
    assert seconds < 120
    return count


def show_memory():
    print("Memory in KiB:", subprocess.check_output(["ps", "-o", "rss=", str(server.process.pid)], text=True))


def time_reads(title):
    print(title)
    for hold in ["", "?pitch=A3", "?mood=mood%200", "?pitch=A3&mood=mood%200"]:
        print("           status:", timed("GET", f"/prompt{hold}")["status"])
    for path in ["/progress", "/index?limit=200", "/index?pitch=C0", "/takes?limit=200&awaiting_review=true"]:
        timed("GET", path)


random.seed(1)
moods = [f"mood {number}" for number in range(MOODS)]
with tempfile.TemporaryDirectory() as data:
    with Server(admin="admin", program=PROGRAM, port=PORT, data=data, shows_log=False) as server:
        admin_id = server.log_in_with_every_role()
        server.call("PUT", f"/performers/{admin_id}/limit", {"demanding_takes": TAKES + 1})
        needs = {"pitches": PITCHES, "moods": moods, "demanding": {"pitches": PITCHES}}
        made = server.call("POST", "/libraries", {"name": "Largest", "performer_id": admin_id, "needs": needs}, 201)
        library = f"/libraries/{made['id']}"

        line_ids = []
        while len(line_ids) < LINES:
            line_ids += timed("POST", "/lines", {"lines": [random_line() for _ in range(1000)]}, 201)["ids"]
        timed("GET", "/lines?limit=200")
        time_reads("With no takes:")

        with ThreadPoolExecutor(8) as pool:
            take_ids = list(pool.map(start_take, range(TAKES)))
        if TAKES == 50_000:
            timed("POST", "/takes", slate(0), status=409)
        time_reads("With every take awaiting review:")

        with ThreadPoolExecutor(8) as pool:
            list(pool.map(accept, random.sample(range(TAKES), TAKES)))
        timed("PUT", f"/takes/{take_ids[0]}/review", review_in_parts(0, 1))
        refusal = timed("PUT", f"/takes/{take_ids[0]}/review", review_in_parts(TAKES - 1, 1), status=409)
        assert take_ids[-1] in refusal["message"], refusal
        time_reads("With every take reviewed:")
        untimed = time_cuts("limit=200&untimed=true")
        show_memory()

        with ThreadPoolExecutor(8) as pool:
            list(pool.map(send_timings, range(TAKES)))
            pins = [f"{library}/takes/{take_ids[0]}/pins/{at}" for at in range(3 * SYLLABLES - 1)]
            list(pool.map(lambda path: server.call("PUT", path), pins))
        time_reads("With every sound timed:")
        assert time_cuts("limit=200") == time_cuts("limit=50") == untimed
        assert time_cuts("untimed=true") == 0
        timed("PUT", f"/takes/{take_ids[1]}/pins/0")
        timed("DELETE", f"/takes/{take_ids[1]}/pins/0", status=204)
        timed("PUT", f"/takes/{take_ids[0]}/review", review_in_parts(0, 2))
        show_memory()

        server.kill()
        began = time.monotonic()
        server.start()
        time_reads(f"After a restart, which took {time.monotonic() - began:.1f} s:")
        show_memory()
