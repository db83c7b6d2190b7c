#!/usr/bin/env python3
"""Opens data that was written when more spellings counted as different.

old_data/before_spellings/data.zip is from the build at commit ef7af78, and replies.json is what that
build showed of it. Each library has one accepted take of 가치 in each of its moods, at 0-800 ms.
- Pasted needs U+FEFF followed by 화남. Its recording is 녹음.wav, in separate letters.
- Twins needs süß, calm, süss, U+200B, U+FEFF and forty ß, and marks süss. Position 0 is pinned in süß,
  and positions 0 and 1 in süss. Its first recording is "1.wav", and its last is " 1.wav".
The performer's limit is 0, and they've marked 화남, U+200B and forty ß. The admin is that performer, and
a later start added admin2.
"""
import urllib.parse

from harness import EVERY_ROLE, Server, unpack_old_data


def old_takes(library):
    return replies[f"{library}/takes"]["items"]


def start_take(library, mood, status):
    slate = {"line_id": old_takes(library)[0]["line"]["id"], "pitch": "A3", "mood": mood}
    return server.call("POST", f"{library}/takes", slate, status)


def cuts_of(library, mood=""):
    return server.call("GET", f"{library}/cuts?mood={urllib.parse.quote(mood)}")["items"]


def check_nothing_is_lost():
    blank, long = "(invisible)", "ss" * 40
    for library, moods in [(pasted, ["화남"]), (twins, ["süss", "calm", "süss", blank, blank, long])]:
        expected = []
        for take, mood in zip(old_takes(library), moods):
            [part] = take["review"]["parts"]
            review = take["review"] | {"parts": [part | {"mood": mood}]}
            expected.append(take | {"mood": mood, "review": review})
        assert server.call("GET", f"{library}/takes")["items"] == expected
        assert len(server.call("GET", f"{library}/index")["items"]) == len(moods)

        needed = list(dict.fromkeys(moods))
        needs = server.call("GET", library)["needs"]
        assert needs["moods"] == needed, needs
        assert [style["mood"] for style in server.call("GET", f"{library}/progress")["styles"]] == needed
        assert [cut["mood"] for cut in cuts_of(library)] == [mood for mood in needed for _ in range(3)]
        assert server.call("PUT", f"{library}/needs", needs)["needs"] == needs

    assert len(cuts_of(pasted, "화남")) == 3
    marks = server.call("GET", limit)
    assert marks["demanding"]["moods"] == ["화남", blank, long] and marks["unmatched_moods"] == [], marks
    assert server.call("PUT", limit, marks) == marks
    for library, mood in [(pasted, "화남"), (twins, "süß"), (twins, blank), (twins, long), (twins, "ß" * 40)]:
        assert start_take(library, mood, status=409)["error"] == "daily_limit_reached"


def check_pins():
    """Two pins have come to share the cut for ㄱ>ㅏ."""
    first, _, second = [take["id"] for take in old_takes(twins)[:3]]

    def pinned():
        return [(cut["take_id"], cut["position"]) for cut in cuts_of(twins, "süß") if cut["is_pinned"]]

    assert pinned() == [(first, 0), (second, 1)]
    server.call("PUT", f"{twins}/takes/{second}/pins/0")
    assert pinned() == [(second, 0), (second, 1)]
    server.call("DELETE", f"{twins}/takes/{second}/pins/0", status=204)
    assert pinned() == [(second, 1)]


def check_recordings():
    server.call("PUT", limit, {"demanding_takes": 1})
    [old] = old_takes(pasted)
    path = f"{pasted}/takes/{start_take(pasted, '화남', status=201)['id']}/review"
    refusal = server.call("PUT", path, {"recording": "녹음.wav", "parts": old["review"]["parts"]}, status=409)
    assert refusal["error"] == "recording_overlap" and old["id"] in refusal["message"], refusal

    # The overlap between "1.wav" and " 1.wav" has stayed, but can't be stored again.
    first, *_, last = old_takes(twins)
    again = {"recording": " 1.wav", "parts": last["review"]["parts"]}
    refusal = server.call("PUT", f"{twins}/takes/{last['id']}/review", again, status=409)
    assert refusal["error"] == "recording_overlap" and first["id"] in refusal["message"], refusal


def check_admins(expected):
    for name, status in expected.items():
        server.log_in(name)
        server.call("PUT", f"/people/{replies[pasted]['performer_id']}/roles", EVERY_ROLE, status)


replies = unpack_old_data("before_spellings")
pasted, _, twins, _, limit = replies
with Server(admin="admin2") as server:
    server.log_in("admin")
    check_nothing_is_lost()

    # The first check saved the needs and the marks again.
    server.restart()
    check_nothing_is_lost()
    check_pins()
    check_recordings()

    # Both admins stay until a start adds another.
    check_admins({"admin": 200, "admin2": 200})
    server.restart(admin="admin3")
    check_admins({"admin": 403, "admin2": 403, "admin3": 200})
