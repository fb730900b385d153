#!/usr/bin/env python3
"""Runs the built server with real sockets and files.

It starts in an empty folder, with the program's path in PROGRAM and its address in URL.
"""
import json
import os
import subprocess
import time
import urllib.error
import urllib.request

PASSWORD = "a long password"


def start():
    env = dict(os.environ, ADMIN_NAME="root", ADMIN_PASSWORD=PASSWORD)
    server = subprocess.Popen([os.environ["PROGRAM"]], env=env, stdout=subprocess.PIPE)
    assert server.stdout.readline(), "the server didn't start"
    return server


def call(token, method, path, status, body=None):
    data = None if body is None else json.dumps(body).encode()
    request = urllib.request.Request(os.environ["URL"] + path, data, method=method)
    request.add_header("Content-Type", "application/json")
    if token:
        request.add_header("Authorization", f"Bearer {token}")
    began = time.monotonic()
    try:
        reply = urllib.request.urlopen(request, timeout=60)
    except urllib.error.HTTPError as refusal:
        reply = refusal
    text = reply.read()
    print(f"{method} {path}: {reply.status}, {len(text)} bytes, {time.monotonic() - began:.2f} s")
    assert reply.status == status, text[:500]
    return json.loads(text) if text else None


server = start()
try:
    root = call(None, "POST", "/login", 200, {"name": "root", "password": PASSWORD})["token"]
    records = {"name": "nuuk", "exchange": "ex"}
    call(root, "POST", "/settlements", 201, records)

    # What was acknowledged is really on the disk.
    server.kill()
    server.wait()
    server = start()
    call(root, "POST", "/settlements", 409, records)

    server.terminate()
    assert server.wait(20) == 0, "the server didn't stop cleanly"
finally:
    server.kill()
