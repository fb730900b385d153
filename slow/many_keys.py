#!/usr/bin/env python3
"""Plans stop when their idempotency keys have taken the room. README.md says how to start this."""
import itertools
import os
import sys

sys.path.insert(0, os.path.join(os.path.dirname(__file__), "..", "test"))
from helpers.client import call, send
from helpers.cutovers import cutover_of, finish
from helpers.filling import OTHER, junk, under_way

with under_way(cutover_of(200)) as (_, _, tom, _, sheet):
    for n in itertools.count():
        status, draft = send(tom, "POST", OTHER, junk(7), key=f"upload-{n}")
        if status != 201:
            break
        call(tom, "DELETE", f"{OTHER}/{draft['id']}", 204)
    assert status == 507 and "no room for more plans" in draft["message"]
    finish(tom, sheet, 800)
