#!/usr/bin/env python3
"""Opens data that was written before spellings and overlaps were refused.

old_data/before_overlaps/data.zip is from the build at commit 596bed0, and replies.json is what that
build showed of it. It has an accepted take of 국어, and a rejected take of 궁물 in the same times of
one recording.
"""
from harness import Server, unpack_old_data

replies = unpack_old_data("before_overlaps")
with Server() as server:
    server.log_in()
    for path, reply in replies.items():
        assert server.call("GET", path) == reply, path

    # The spelling can still be recorded.
    takes = next(path for path in replies if path.endswith("/takes"))
    spelled, soup = replies[takes]["items"]
    server.call("POST", takes, {"line_id": spelled["line"]["id"], "pitch": "A3", "mood": "calm"}, status=201)

    # The overlap can't be stored again.
    refusal = server.call("PUT", f"{takes}/{spelled['id']}/review", spelled["review"], status=409)
    assert refusal["error"] == "recording_overlap" and soup["id"] in refusal["message"], refusal
    server.call("PUT", f"{takes}/{spelled['id']}/review", spelled["review"] | {"recording": "002.wav"})
