#!/usr/bin/env python3
"""Fills a library with takes on the built server, and follows its prompt to the last one."""
from concurrent.futures import ThreadPoolExecutor

from harness import Server


def start_take(line_id, status=201):
    server.call("POST", f"{library}/takes", {"line_id": line_id, "pitch": "A3", "mood": "calm"}, status)


with Server(admin="admin", shows_log=False) as server:
    admin_id = server.log_in_with_every_role()
    needs = {"pitches": ["A3"], "moods": ["calm"]}
    made = server.call("POST", "/libraries", {"name": "Full", "performer_id": admin_id, "needs": needs}, 201)
    library = f"/libraries/{made['id']}"
    lines = [{"text": text, "pronunciation": text} for text in ["궁물", "가치"]]
    soup, value = server.call("POST", f"{library}/lines", {"lines": lines}, 201)["ids"]

    with ThreadPoolExecutor(8) as pool:
        list(pool.map(start_take, [soup] * 49_999))
    assert server.call("GET", f"{library}/prompt")["prompt"]["line"]["id"] == value

    start_take(soup)
    full = server.call("GET", f"{library}/prompt")
    assert full == {"status": "library_full", "demanding_takes_left": 0}, full
    start_take(value, status=409)

    server.call("DELETE", f"{library}/lines/{value}", status=204)
    assert server.call("GET", f"{library}/prompt")["status"] == "awaiting_review"
