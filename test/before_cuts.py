#!/usr/bin/env python3
"""Opens data that was written before there were timings, cuts or pins.

old_data/before_cuts/data.zip is from the build at commit 878bc4d, and replies.json is what that build
showed of it. It has accepted takes of 가치 and 가가 in calm, and one of 가가 in sad that waits for its
review.
"""
from harness import Server, unpack_old_data


def untimed_cut(transition, take, position):
    [part] = take["review"]["parts"]
    return (
        {"transition": transition, "pitch": "A3", "mood": "calm", "is_pinned": False}
        | {"take_id": take["id"], "recording": take["review"]["recording"], "position": position}
        | {"start_ms": part["start_ms"], "end_ms": part["end_ms"]}
    )


replies = unpack_old_data("before_cuts")
with Server() as server:
    server.log_in()
    for path, reply in replies.items():
        assert server.call("GET", path) == reply, path

    takes = next(path for path in replies if path.endswith("/takes"))
    cuts = takes.removesuffix("/takes") + "/cuts"
    a, b, _ = replies[takes]["items"]
    rest = [untimed_cut("ㅊ>ㅣ", a, 2), untimed_cut("ㅏ>ㄱ", b, 1), untimed_cut("ㅏ>ㅊ", a, 1)]
    assert server.call("GET", cuts) == {"items": [untimed_cut("ㄱ>ㅏ", b, 0), *rest], "next": None}

    pinned = untimed_cut("ㄱ>ㅏ", a, 0) | {"is_pinned": True}
    assert server.call("PUT", f"{takes}/{a['id']}/pins/0") == pinned
    assert server.call("GET", f"{cuts}?untimed=true")["items"] == [pinned, *rest]
