#!/usr/bin/env python3
"""Whatever the writes are, and however many wait together, the data folder follows the records."""
import random
import threading
from concurrent.futures import ThreadPoolExecutor

from helpers.client import call, fresh_server, hire_staff, propose
from helpers.cutovers import NUUK, begin, largest_records, largest_sheet, longest_name
from helpers.folder_size import folder_under_500_mb


def write_all_at_once(seed):
    with fresh_server(DATA="records") as server:
        pia, tom = hire_staff()
        records = largest_records()
        sheet = begin(pia, tom, records, largest_sheet())
        one_amendment = threading.Lock()

        def report(n):
            call(tom, "POST", f"{sheet}/commits", 200, {"steps": [2 * n + 1]})

        def mark_fault(n):
            call(tom, "PUT", f"{NUUK}/faults/{longest_name('4-3')}/{n + 1}", 204)

        def remove_subscriber(n):
            call(pia, "DELETE", f"{NUUK}/subscribers/{records['subscribers'][n]['name']}", 204)

        def propose_and_withdraw(_):
            with one_amendment:
                call(tom, "DELETE", propose(tom, sheet, {"reason": "x", "drop": [20_000]}), 204)

        kinds = [report, mark_fault, remove_subscriber, propose_and_withdraw]
        writes = random.Random(seed).choices(kinds, weights=[2, 3, 3, 1], k=36)
        with folder_under_500_mb(server), ThreadPoolExecutor(8) as callers:
            list(callers.map(lambda n: writes[n](n), range(len(writes))))

        server.restart()
        saved = call(tom, "GET", NUUK, 200)
        assert len(saved["faulty_pairs"]) == writes.count(mark_fault)
        assert len(saved["subscribers"]) == 10_000 - writes.count(remove_subscriber)
        assert len(call(tom, "GET", sheet, 200)["commits"]) == writes.count(report)


write_all_at_once(seed=1)
