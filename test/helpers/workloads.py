"""The cases that test/ runs briefly, and slow/ runs at full length."""
import itertools
import random
from concurrent.futures import ThreadPoolExecutor

from helpers.client import call, fresh_server, hire_staff, propose, send
from helpers.cutovers import NUUK, begin, cutover_of, finish, largest_records, largest_sheet
from helpers.filling import OTHER, drafts, fill, junk, outages, under_way
from helpers.folder_size import folder_under_500_mb


def report_without_a_pause(count):
    with fresh_server() as server:
        pia, tom = hire_staff()
        sheet = begin(pia, tom, largest_records(), largest_sheet())
        with folder_under_500_mb(server):
            for step in range(1, 2 * count, 2):
                call(tom, "POST", f"{sheet}/commits", 200, {"steps": [step]})

        server.restart()
        saved = call(tom, "GET", sheet, 200)
        assert len(saved["commits"]) == len(saved["outages"]) == count


def a_server_that_stays_full(reports):
    with under_way(cutover_of(200)) as (_, pia, tom, crew, sheet):
        propose(tom, sheet, {"reason": "Junk", "add": junk(19_000)["steps"]})
        assert fill(crew) >= 80_000
        for n in range(3 * reports):
            fault = f"{NUUK}/faults/old/{n % 200 + 1}"
            call(tom, "PUT", fault, 204)
            call(pia, "DELETE", fault, 204)
            if n % 3 == 2:
                last = call(tom, "POST", f"{sheet}/commits", 200, {"steps": [n // 3 + 1]})
        assert len(last["remaining"]) == 800 - reports
        finish(tom, sheet, 800)


def work_beside_a_flood(cutover, memory, plans, seed):
    with under_way(cutover, memory) as (server, pia, tom, crew, sheet):
        numbers = list(range(1, len(cutover[1]["steps"]) + 1))
        amendment = propose(tom, sheet, {"reason": "x", "drop": numbers[-1:]})
        village = cutover_of(2_000)[0]

        def send_plan(n):
            """Returns where the plan was sent, if it was saved."""
            draw = random.Random(f"{seed} {n}")
            author, upload = draw.choice(crew), junk(draw.choice([1, 300, 4_000, 20_000]))
            token, path, body = draw.choice([
                (author, OTHER, upload),
                (author, f"{NUUK}/sheets", upload),
                (author, f"{sheet}/amendments", {"reason": "Junk", "add": upload["steps"]}),
                (author, f"{sheet}/amendments", {"reason": "Junk", "drop": numbers}),
                (pia, "/settlements", {**village, "name": f"village{n}"}),
            ])
            status, answer = send(token, "POST", path, body, key=draw.choice([None, f"plan-{n}"]))
            assert status in [201, 409, 507], answer
            return path if status == 201 else None

        with ThreadPoolExecutor(32) as callers:
            flood = [callers.submit(send_plan, n) for n in range(plans)]
            fault = f"{NUUK}/faults/{cutover[0]['cables'][0]['name']}/1"
            for reports in itertools.count(1):
                has_ended = all(plan.done() for plan in flood)
                call(tom, "POST", f"{sheet}/commits", 200, {"steps": [2 * reports - 1]})
                call(tom, "PUT", fault, 204)
                assert len(outages(tom)) == reports
                if reports == 1:
                    call(tom, "DELETE", amendment, 204)
                if has_ended or reports == 200:
                    break

        # Just what was acknowledged is saved.
        saved = [plan.result() for plan in flood]
        server.restart()
        assert len(drafts(pia)) == saved.count(OTHER)
        assert len(call(pia, "GET", "/settlements", 200)["settlements"]) == 2 + saved.count("/settlements")
        shown = call(tom, "GET", sheet, 200)
        assert len(shown["commits"]) == reports
        assert len(shown["amendments"]) == saved.count(f"{sheet}/amendments")
        assert call(tom, "POST", f"{sheet}/commits", 200, {"steps": numbers})["status"] == "finished"
