#!/usr/bin/env python3
"""Whatever plans arrive, and however many at once, the server takes the work that's done."""
import contextlib
import itertools
import json
import os
import select
import socket
from concurrent.futures import ThreadPoolExecutor

from helpers.client import call, propose
from helpers.cutovers import NUUK, cutover_of
from helpers.filling import OTHER, drafts, fill, junk, outages, remove_drafts, under_way
from helpers.workloads import work_beside_a_flood

STALLED_BODIES = [
    "Content-Length: 8000000\r\n\r\n{",
    "Content-Length: 1000\r\n\r\n{",
    "Transfer-Encoding: chunked\r\n\r\n1\r\n{\r\n",
]


def begin_post(token, path, rest):
    """Returns the connection, with its reply unread."""
    connection = socket.create_connection(("127.0.0.1", os.environ["PORT"]), timeout=60)
    head = f"POST {path} HTTP/1.1\r\nHost: localhost\r\nAuthorization: Bearer {token}\r\n"
    connection.sendall(f"{head}Content-Type: application/json\r\n{rest}".encode())
    return connection


def work_beside_stalled_uploads(start_of_body, memory):
    """They come in bursts, because a busy server runs far fewer requests at once than an idle one."""
    with under_way(cutover_of(200), memory) as (_, _, tom, _, sheet), contextlib.ExitStack() as connections:
        amendment = propose(tom, sheet, {"reason": "x", "drop": [800]})
        for line in range(1, 10):
            for _ in range(100):
                connections.enter_context(begin_post(tom, OTHER, start_of_body))
            call(tom, "POST", f"{sheet}/commits", 200, {"steps": [2 * line - 1]})
            assert outages(tom) == [(f"house{n + 1}", "dead_end") for n in range(line)]
        call(tom, "PUT", f"{NUUK}/faults/old/1", 204)
        call(tom, "DELETE", amendment, 204)


def only_plans_beyond_the_line_are_refused():
    with under_way(cutover_of(200)) as (_, pia, tom, crew, _), contextlib.ExitStack() as connections:
        body = json.dumps(junk(1)).encode()
        header = f"Content-Length: {len(body)}\r\n\r\n"
        uploads = [connections.enter_context(begin_post(crew[n % len(crew)], OTHER, header)) for n in range(77)]
        (refused,), _, _ = select.select(uploads, [], [], 20)
        assert refused.recv(12) == b"HTTP/1.1 503"

        uploads.remove(refused)
        for upload in uploads:
            upload.sendall(body)
        assert {upload.recv(12) for upload in uploads} == {b"HTTP/1.1 201"}
        assert len(drafts(pia)) == 76
        call(tom, "POST", OTHER, 201, junk(1))


def work_beside_unread_replies():
    """A proposal's reply is the whole sheet, and a withdrawal makes way for the next."""
    with under_way(cutover_of(4_800)) as (_, _, tom, _, sheet), contextlib.ExitStack() as connections:
        call(tom, "POST", f"{sheet}/commits", 200, {"steps": list(range(1, 4_001))})
        body = json.dumps({"reason": "x", "drop": [19_200]})
        for line in range(2_001, 2_041):
            proposal = begin_post(tom, f"{sheet}/amendments", f"Content-Length: {len(body)}\r\n\r\n{body}")
            is_answered, _, _ = select.select([connections.enter_context(proposal)], [], [], 3)
            shown = call(tom, "POST", f"{sheet}/commits", 200, {"steps": [2 * line - 1]})
            assert len(outages(tom)) == line
            if not is_answered:
                break  # It's waiting behind the others.
            call(tom, "DELETE", f"{sheet}/amendments/{shown['amendments'][-1]['id']}", 204)


def work_beside_readers():
    with under_way(cutover_of(4_800)) as (_, pia, tom, crew, sheet), ThreadPoolExecutor(8) as readers:
        fill(crew)
        looks = readers.map(lambda _: call(pia, "GET", sheet, 200)["status"], range(40))
        for step in range(1, 11):
            call(tom, "POST", f"{sheet}/commits", 200, {"steps": [step]})
        assert set(looks) == {"approved"}


def replies_kept_for_repeats_leave_room():
    """They outlast their drafts by a day, so no removal would free them."""
    with under_way(cutover_of(1_000)) as (_, pia, tom, _, sheet):
        for n in range(100):
            call(tom, "POST", OTHER, 201, junk(3_000), key=f"upload-{n}")
            remove_drafts(pia)
            call(tom, "POST", f"{sheet}/commits", 200, {"steps": [n + 1]}, key=f"report-{n}")

        # A repeat still isn't done twice, and a small reply is still kept.
        assert call(tom, "POST", OTHER, 409, junk(3_000), key="upload-99")["error"] == "already_done"
        assert len(call(tom, "POST", f"{sheet}/commits", 200, {"steps": [1]}, key="report-0")["commits"]) == 1
        small = call(tom, "POST", OTHER, 201, junk(1), key="small")
        assert call(tom, "POST", OTHER, 201, junk(1), key="small") == small
        assert call(tom, "POST", OTHER, 409, junk(2), key="small")["error"] == "key_reused"
        assert len(drafts(pia)) == 1


work_beside_a_flood(cutover_of(200), "128M", plans=150, seed=1)
work_beside_a_flood(cutover_of(4_800), "128M", plans=150, seed=2)
for case in itertools.product(STALLED_BODIES, ["128M", "256M", "1G"]):
    work_beside_stalled_uploads(*case)
only_plans_beyond_the_line_are_refused()
work_beside_unread_replies()
work_beside_readers()
replies_kept_for_repeats_leave_room()
