#!/usr/bin/env python3
"""Opens data that was written before there were timings, cuts or pins.

before_cuts/data.zip is from the build at commit 878bc4d, and replies.json is what that build showed
of it. It has accepted takes of 가치 and 가가 in calm, and one of 가가 in sad that waits for its review.
"""
import http.client
import json
import os
import pathlib
import subprocess
import zipfile

OLD = pathlib.Path(__file__).parent / "before_cuts"
headers = {"content-type": "application/json"}


def call(method, path, body=None):
    connection = http.client.HTTPConnection("127.0.0.1", os.environ["PORT"], timeout=60)
    connection.request(method, path, None if body is None else json.dumps(body), headers)
    response = connection.getresponse()
    reply = json.load(response)
    assert response.status == 200, (method, path, response.status, reply)
    return reply


def untimed_cut(transition, take, position):
    [part] = take["review"]["parts"]
    return (
        {"transition": transition, "pitch": "A3", "mood": "calm", "is_pinned": False}
        | {"take_id": take["id"], "recording": take["review"]["recording"], "position": position}
        | {"start_ms": part["start_ms"], "end_ms": part["end_ms"]}
    )


def with_first_revision(shown):
    return shown | {"revision": 1} if "parts" in shown else shown


zipfile.ZipFile(OLD / "data.zip").extractall("data")
replies = json.loads((OLD / "replies.json").read_bytes(), object_hook=with_first_revision)
server = subprocess.Popen([os.environ["PROGRAM"]], env={"PORT": os.environ["PORT"]}, stdout=subprocess.PIPE)
try:
    assert server.stdout.readline(), "the server didn't start"
    admin = call("POST", "/login", {"name": "admin", "password": "a long password"})
    headers["authorization"] = f"Bearer {admin['token']}"
    for path, reply in replies.items():
        assert call("GET", path) == reply, path

    takes = next(path for path in replies if path.endswith("/takes"))
    cuts = takes.removesuffix("/takes") + "/cuts"
    a, b, _ = replies[takes]["items"]
    rest = [untimed_cut("ㅊ>ㅣ", a, 2), untimed_cut("ㅏ>ㄱ", b, 1), untimed_cut("ㅏ>ㅊ", a, 1)]
    assert call("GET", cuts) == {"items": [untimed_cut("ㄱ>ㅏ", b, 0), *rest], "next": None}

    pinned = untimed_cut("ㄱ>ㅏ", a, 0) | {"is_pinned": True}
    assert call("PUT", f"{takes}/{a['id']}/pins/0") == pinned
    assert call("GET", f"{cuts}?untimed=true")["items"] == [pinned, *rest]
finally:
    server.kill()
    server.wait()
