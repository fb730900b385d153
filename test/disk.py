#!/usr/bin/env python3
"""Watches the size of the built server's data folder, while writes arrive without a pause."""
import contextlib
import os
import threading
from concurrent.futures import ThreadPoolExecutor

from client import call, fresh_server, hire_staff
from cutovers import begin, largest_records, largest_sheet


@contextlib.contextmanager
def folder_under_500_mb(server):
    ended = threading.Event()

    def watch():
        peak = 0
        while not ended.wait(0.01):
            with contextlib.suppress(FileNotFoundError):  # A file may go just after it's listed.
                peak = max(peak, sum(file.stat().st_size for file in os.scandir(server.settings["DATA"])))
        return peak

    with ThreadPoolExecutor() as pool:
        peak = pool.submit(watch)
        try:
            yield
        finally:
            ended.set()
    print(f"the folder reached {peak.result():,} bytes")
    assert 0 < peak.result() < 500_000_000, f"{peak.result():,} bytes"


def report_without_a_pause(count):
    with fresh_server() as server:
        pia, tom = hire_staff()
        sheet = begin(pia, tom, largest_records(), largest_sheet())
        with folder_under_500_mb(server):
            for step in range(1, 2 * count, 2):
                call(tom, "POST", f"{sheet}/commits", 200, {"steps": [step]})

        server.restart()
        saved = call(tom, "GET", sheet, 200)
        assert len(saved["commits"]) == len(saved["outages"]) == count


if __name__ == "__main__":
    report_without_a_pause(25)
