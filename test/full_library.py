#!/usr/bin/env python3
"""Fills a library with takes on the built server, and follows its prompt to the last one."""
import http.client
import json
import os
import subprocess
import threading
from concurrent.futures import ThreadPoolExecutor

LOGIN = {"name": "admin", "password": "a long password"}
headers = {"content-type": "application/json"}
local = threading.local()


def call(method, path, body=None, status=200):
    if not hasattr(local, "connection"):
        local.connection = http.client.HTTPConnection("127.0.0.1", os.environ["PORT"], timeout=60)
    local.connection.request(method, path, None if body is None else json.dumps(body), headers)
    response = local.connection.getresponse()
    reply = response.read()
    assert response.status == status, (method, path, response.status, reply)
    return json.loads(reply or "null")


def start_take(line_id, status=201):
    call("POST", f"{library}/takes", {"line_id": line_id, "pitch": "A3", "mood": "calm"}, status)


settings = {"PORT": os.environ["PORT"], "ADMIN_NAME": LOGIN["name"], "ADMIN_PASSWORD": LOGIN["password"]}
server = subprocess.Popen([os.environ["PROGRAM"]], env=settings, stdout=subprocess.PIPE, stderr=subprocess.DEVNULL)
try:
    assert server.stdout.readline(), "the server didn't start"
    admin = call("POST", "/login", LOGIN)
    headers["authorization"] = f"Bearer {admin['token']}"
    call("PUT", f"/people/{admin['id']}/roles", {"roles": ["producer", "engineer", "performer"]})
    needs = {"pitches": ["A3"], "moods": ["calm"]}
    made = call("POST", "/libraries", {"name": "Full", "performer_id": admin["id"], "needs": needs}, 201)
    library = f"/libraries/{made['id']}"
    lines = [{"text": text, "pronunciation": text} for text in ["궁물", "가치"]]
    soup, value = call("POST", f"{library}/lines", {"lines": lines}, 201)["ids"]

    with ThreadPoolExecutor(8) as pool:
        list(pool.map(start_take, [soup] * 49_999))
    local.__dict__.clear()  # The server may have closed an idle connection.
    assert call("GET", f"{library}/prompt")["prompt"]["line"]["id"] == value

    start_take(soup)
    full = call("GET", f"{library}/prompt")
    assert full == {"status": "library_full", "demanding_takes_left": 0}, full
    start_take(value, status=409)

    call("DELETE", f"{library}/lines/{value}", status=204)
    assert call("GET", f"{library}/prompt")["status"] == "awaiting_review"
finally:
    server.kill()
    server.wait()
