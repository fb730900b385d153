"""Watches the size of the built server's data folder."""
import contextlib
import os
import threading
from concurrent.futures import ThreadPoolExecutor


@contextlib.contextmanager
def folder_under_500_mb(server):
    ended = threading.Event()

    def watch():
        peak = 0
        while not ended.wait(0.01):
            with contextlib.suppress(FileNotFoundError):  # A file may go just after it's listed.
                peak = max(peak, sum(file.stat().st_size for file in os.scandir(server.data)))
        return peak

    with ThreadPoolExecutor() as pool:
        peak = pool.submit(watch)
        try:
            yield
        finally:
            ended.set()
    print(f"the folder reached {peak.result():,} bytes")
    assert 0 < peak.result() < 500_000_000, f"{peak.result():,} bytes"
