#!/usr/bin/env python3
"""Fills a camera's quota of a million frames, and times selections from all of them and erasures.

Usage: slow/largest_archive.py PROGRAM [PORT]
It takes about ten minutes, and 5 GB of the disk.
"""
import datetime
import http.client
import json
import multiprocessing
import os
import random
import subprocess
import sys
import tempfile
import time
import urllib.parse

FRAMES = 1_000_000
UPLOADERS = 32
YEAR_SECONDS = 365 * 86_400
ALL_TIME = {"from": "0000-01-01T00:00:00Z", "to": "9999-12-31T23:59:59.999999Z"}
EDITOR = "[REDACTED]"
PORT = int(sys.argv[2]) if len(sys.argv) > 2 else 18080


def connect():
    return http.client.HTTPConnection("127.0.0.1", PORT, timeout=120)


def call(connection, token, method, path, body, status):
    headers = {"authorization": f"Bearer {token}", "content-type": "application/json"}
    connection.request(method, path, body, headers)
    response = connection.getresponse()
    reply = response.read()
    assert response.status == status, (path, response.status, reply[:200])
    return json.loads(reply) if reply else None


def upload_share(key, first):
    connection, rng = connect(), random.Random(first)
    for i in range(first, FRAMES, UPLOADERS):
        offset = datetime.timedelta(seconds=i * YEAR_SECONDS // FRAMES)
        taken_at = (datetime.datetime(2025, 1, 1) + offset).isoformat()
        scores = f"brightness={rng.randrange(101)}&clarity={rng.randrange(101)}"
        picture = b"\xff\xd8\xff\xe0 picture %d" % i
        call(connection, key, "POST", f"/frames?taken_at={taken_at}Z&{scores}", picture, 201)


def select(frame_count, **options):
    plan = {
        "from": "2025-01-01T00:00:00Z",
        "to": "2026-01-01T00:00:00Z",
        "frame_count": frame_count,
        "min_brightness": 0,
        "max_brightness": 100,
        "min_clarity": 0,
        **options,
    }
    started = time.monotonic()
    query = {name: "true" if value is True else value for name, value in plan.items()}
    path = "/cameras/gullfoss/preview?" + urllib.parse.urlencode(query)
    preview = call(connect(), EDITOR, "GET", path, None, 200)
    print(f"{frame_count} frames {options}: {time.monotonic() - started:.1f} s", flush=True)
    assert len(preview["frames"]) == frame_count
    held = [frame["interval"] for frame in preview["frames"] if frame["held"]]
    assert held == [gap["interval"] for gap in preview["gaps"]]

    body = json.dumps({"title": "A year", "camera": "gullfoss", **plan})
    saved = call(connect(), EDITOR, "POST", "/sequences", body, 201)
    manifest = call(connect(), EDITOR, "GET", "/sequences/" + saved["id"], None, 200)
    assert manifest["frames"] == preview["frames"]


def erase(key):
    """The archive is full, so each erasure makes room for just one frame."""
    connection, slowest = connect(), 0
    for sequence in call(connection, EDITOR, "GET", "/sequences", None, 200)["items"]:
        call(connection, EDITOR, "DELETE", "/sequences/" + sequence["id"], None, 204)
    path = "/cameras/gullfoss/frames"
    for frame in call(connection, EDITOR, "GET", path + "?limit=100", None, 200)["items"]:
        upload = f"/frames?taken_at=2020{frame['taken_at'][4:]}&brightness=50&clarity=80"
        call(connect(), key, "POST", upload, b"\xff\xd8\xff\xe0 a new picture", 507)
        started = time.monotonic()
        call(connection, EDITOR, "DELETE", f"{path}/{frame['taken_at']}", None, 204)
        slowest = max(slowest, time.monotonic() - started)
        call(connection, EDITOR, "GET", f"{path}/{frame['taken_at']}", None, 404)
        call(connection, key, "POST", upload, b"\xff\xd8\xff\xe0 a new picture", 201)
    print(f"the slowest erasure: {slowest:.3f} s", flush=True)


def main():
    with tempfile.TemporaryDirectory() as data:
        env = {**os.environ, "PORT": str(PORT), "DATA": data, "EDITOR_TOKENS": "edda:" + EDITOR}
        server = subprocess.Popen(
            [sys.argv[1]], env=env, stdout=subprocess.PIPE, stderr=subprocess.DEVNULL
        )
        try:
            assert server.stdout.readline(), "the server didn't start"
            body = json.dumps({"id": "gullfoss", "title": "Gullfoss"})
            key = call(connect(), EDITOR, "POST", "/cameras", body, 201)["key"]
            with multiprocessing.Pool(UPLOADERS) as pool:
                pool.starmap(upload_share, [(key, first) for first in range(UPLOADERS)])
            for frame_count in [1, 2, 12, 365, 1_440, 10_000]:
                select(frame_count)
                select(frame_count, daily_from="12:01", daily_to="12:00", fill_gaps=True)
            for hours in [("12:00", "12:01"), ("12:01", "12:00")]:
                select(10_000, daily_from=hours[0], daily_to=hours[1], fill_gaps=True, **ALL_TIME)
            erase(key)
        finally:
            server.terminate()
            server.wait()


if __name__ == "__main__":
    main()
