#!/usr/bin/env python3
"""Whatever plans arrive, and however many at once, the server takes the work that's done."""
import itertools
import random
from concurrent.futures import ThreadPoolExecutor

from client import call, propose, send
from cutovers import NUUK, cutover_of
from filling import OTHER, drafts, junk, outages, remove_drafts, under_way


def work_beside_a_flood(cutover, memory, plans, seed):
    with under_way(cutover, memory) as (server, pia, tom, crew, sheet):
        numbers = list(range(1, len(cutover[1]["steps"]) + 1))
        amendment = propose(tom, sheet, {"reason": "x", "drop": numbers[-1:]})
        village = cutover_of(2_000)[0]

        def send_plan(n):
            """Returns where the plan was sent, if it was saved."""
            draw = random.Random(f"{seed} {n}")
            author, upload = draw.choice(crew), junk(draw.choice([1, 300, 4_000, 20_000]))
            token, path, body = draw.choice([
                (author, OTHER, upload),
                (author, f"{NUUK}/sheets", upload),
                (author, f"{sheet}/amendments", {"reason": "Junk", "add": upload["steps"]}),
                (author, f"{sheet}/amendments", {"reason": "Junk", "drop": numbers}),
                (pia, "/settlements", {**village, "name": f"village{n}"}),
            ])
            status, answer = send(token, "POST", path, body, key=draw.choice([None, f"plan-{n}"]))
            assert status in [201, 409, 507], answer
            return path if status == 201 else None

        with ThreadPoolExecutor(32) as callers:
            flood = [callers.submit(send_plan, n) for n in range(plans)]
            fault = f"{NUUK}/faults/{cutover[0]['cables'][0]['name']}/1"
            for reports in itertools.count(1):
                has_ended = all(plan.done() for plan in flood)
                call(tom, "POST", f"{sheet}/commits", 200, {"steps": [2 * reports - 1]})
                call(tom, "PUT", fault, 204)
                assert len(outages(tom)) == reports
                if reports == 1:
                    call(tom, "DELETE", amendment, 204)
                if has_ended or reports == 200:
                    break

        # Just what was acknowledged is saved.
        saved = [plan.result() for plan in flood]
        server.restart()
        assert len(drafts(pia)) == saved.count(OTHER)
        assert len(call(pia, "GET", "/settlements", 200)["settlements"]) == 2 + saved.count("/settlements")
        shown = call(tom, "GET", sheet, 200)
        assert len(shown["commits"]) == reports
        assert len(shown["amendments"]) == saved.count(f"{sheet}/amendments")
        assert call(tom, "POST", f"{sheet}/commits", 200, {"steps": numbers})["status"] == "finished"


if __name__ == "__main__":
    work_beside_a_flood(cutover_of(200), "128M", plans=150, seed=1)
    work_beside_a_flood(cutover_of(4_800), "128M", plans=150, seed=2)
