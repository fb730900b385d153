#!/usr/bin/env python3
"""Kills the server while it rewrites its journal. README.md says how to start this."""
import os
import random
import sys
import time
from concurrent.futures import ThreadPoolExecutor
from http.client import HTTPException

sys.path.insert(0, os.path.join(os.path.dirname(__file__), "..", "test"))
from helpers.client import call, fresh_server, hire_staff
from helpers.cutovers import begin, largest_records, largest_sheet

with fresh_server() as server, ThreadPoolExecutor() as pool:
    pia, tom = hire_staff()
    sheet = begin(pia, tom, largest_records(), largest_sheet())
    journal = [os.path.join(server.data, name) for name in ["state.0", "state.1"]]
    acknowledged, draw = [], random.Random(1)

    def report_until_killed():
        while True:
            step = 2 * len(acknowledged) + 1
            try:
                call(tom, "POST", f"{sheet}/commits", 200, {"steps": [step]})
            except (OSError, HTTPException):
                return step
            acknowledged.append(step)

    for _ in range(10):
        reports = pool.submit(report_until_killed)
        while not reports.done() and sum(map(os.path.getsize, journal)) < 220_000_000:
            time.sleep(0.01)
        time.sleep(draw.uniform(0, 2))
        server.kill()
        unanswered = reports.result()

        server.restart()
        saved = call(tom, "GET", sheet, 200)
        steps = [commit["steps"][0]["number"] for commit in saved["commits"]]
        assert steps in [acknowledged, acknowledged + [unanswered]]
        assert len(saved["outages"]) == len(steps)
