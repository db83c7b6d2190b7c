#!/usr/bin/env python3
"""Opens data that was written before spellings and overlaps were refused.

old_data/data.zip is from the build at commit 596bed0, and replies.json is what that build showed of
it. It has an accepted take of 국어, and a rejected take of 궁물 in the same times of one recording.
"""
import http.client
import json
import os
import pathlib
import subprocess
import zipfile

OLD = pathlib.Path(__file__).parent / "old_data"
headers = {"content-type": "application/json"}


def call(method, path, body=None, status=200):
    connection = http.client.HTTPConnection("127.0.0.1", os.environ["PORT"], timeout=60)
    connection.request(method, path, None if body is None else json.dumps(body), headers)
    response = connection.getresponse()
    reply = json.load(response)
    assert response.status == status, (method, path, response.status, reply)
    return reply


def with_first_revision(shown):
    return shown | {"revision": 1} if "parts" in shown else shown


zipfile.ZipFile(OLD / "data.zip").extractall("data")
replies = json.loads((OLD / "replies.json").read_bytes(), object_hook=with_first_revision)
server = subprocess.Popen([os.environ["PROGRAM"]], env={"PORT": os.environ["PORT"]}, stdout=subprocess.PIPE)
try:
    assert server.stdout.readline(), "the server didn't start"
    admin = call("POST", "/login", {"name": "admin", "password": "a long password"})
    headers["authorization"] = f"Bearer {admin['token']}"
    for path, reply in replies.items():
        assert call("GET", path) == reply, path

    # The spelling can still be recorded.
    takes = next(path for path in replies if path.endswith("/takes"))
    spelled, soup = replies[takes]["items"]
    call("POST", takes, {"line_id": spelled["line"]["id"], "pitch": "A3", "mood": "calm"}, status=201)

    # The overlap can't be stored again.
    refusal = call("PUT", f"{takes}/{spelled['id']}/review", spelled["review"], status=409)
    assert refusal["error"] == "recording_overlap" and soup["id"] in refusal["message"], refusal
    call("PUT", f"{takes}/{spelled['id']}/review", spelled["review"] | {"recording": "002.wav"})
finally:
    server.kill()
    server.wait()
