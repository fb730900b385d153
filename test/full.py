#!/usr/bin/env python3
"""Fills the built server's memory with sheets, reports work and a fault, and then makes room.

Then it tries each way of making room for a report whose reply doesn't fit.
"""
from client import call, hire, hire_staff, log_in, propose, send, start
from cutovers import NUUK, begin, cutover_of

LINES, CREW = 200, 20


def junk(size):
    wire = {"house": "x" * 32}
    step = {"action": "join", "at": "x" * 32, "a": wire, "b": wire}
    return {"title": "Junk", "steps": [step] * size}


def fill(crew, sheets):
    """Uploads ever smaller sheets, until there's no room even for one step.

    A technician who reaches a limit on drafts leaves the crew.
    """
    for size in [1_000, 30, 1]:
        for _ in range(2_000):
            status, answer = send(crew[0], "POST", sheets, junk(size))
            if status == 409:
                assert answer["error"] == "too_many_drafts"
                crew.pop(0)
            elif status != 201:
                break
    assert status == 507, status


def drafts_at(token, sheets):
    return [each for each in call(token, "GET", sheets, 200)["sheets"] if each["status"] == "proposed"]


def remove_drafts(planner, sheets):
    while drafts := drafts_at(planner, sheets):
        for heading in drafts:
            call(planner, "DELETE", f"{sheets}/{heading['id']}", 204)


def hire_crew():
    root = log_in("root")
    return [hire(root, f"filler{n}", "technician") for n in range(CREW)]


server = start(STET_MEMORY="128M")
try:
    pia, tom = hire_staff()
    crew = hire_crew()
    other = "/settlements/other/sheets"
    call(pia, "POST", "/settlements", 201, {"name": "other", "exchange": "ex"})
    sheet = begin(pia, tom, *cutover_of(LINES))
    draft = call(tom, "POST", other, 201, junk(20_000))
    propose(tom, sheet, {"reason": "Junk", "add": junk(1_000)["steps"]})

    ports = {"action": "join", "at": "ex", "a": {"port": 1}, "b": {"port": 2}}
    amended = f"{other}/" + call(tom, "POST", other, 201, {"title": "Ports", "steps": [ports]})["id"]
    call(pia, "POST", f"{amended}/approve", 200)
    largest = propose(tom, amended, {"reason": "Junk", "add": junk(19_999)["steps"]})

    fill(crew, other)
    assert len(crew) < CREW, "one technician filled the server"
    opened = call(tom, "POST", f"{sheet}/commits", 200, {"steps": [1]})
    assert [line["subscriber"] for line in opened["outages"]] == ["house1"]

    # There's no room for a reply that shows the largest amendment, but it can be withdrawn.
    fill(crew, other)
    call(tom, "DELETE", largest, 204)
    assert call(tom, "POST", f"{amended}/commits", 200, {"steps": [1]})["status"] == "finished"

    fill(crew, other)
    finished = call(tom, "POST", f"{sheet}/commits", 200, {"steps": list(range(1, 4 * LINES + 1))})
    assert finished["status"] == "finished" and finished["outages"] == []

    fill(crew, other)
    call(tom, "PUT", f"{NUUK}/faults/new/2", 204)
    outages = call(tom, "GET", f"{NUUK}/outages", 200)["outages"]
    assert [line["subscriber"] for line in outages] == ["house2"]

    # One member removes their own draft, and then a planner removes the rest.
    fill(crew, other)
    call(tom, "DELETE", f"{other}/{draft['id']}", 204)
    remove_drafts(pia, other)
    call(tom, "POST", other, 201, junk(1_000))
finally:
    server.kill()
    server.wait()

# Each starts with new data. Filling one store again would have it compact its journal while it's
# full, and the writes that run out of memory doing that get 500.
for remedy in ["withdraw", "remove-drafts", "add-memory"]:
    server = start(STET_MEMORY="128M", DATA=remedy)
    try:
        pia, tom = hire_staff()
        crew = hire_crew()
        call(pia, "POST", "/settlements", 201, {"name": "other", "exchange": "ex"})
        steps = [ports, {**ports, "a": {"port": 3}, "b": {"port": 4}}]
        sheet = f"{other}/" + call(tom, "POST", other, 201, {"title": "Ports", "steps": steps})["id"]
        call(pia, "POST", f"{sheet}/approve", 200)
        largest = propose(tom, sheet, {"reason": "Junk", "add": junk(19_998)["steps"]})

        fill(crew, other)
        call(tom, "POST", f"{sheet}/commits", 507, {"steps": [1]})
        assert call(tom, "GET", "/settlements/other", 200)["joins"] == []

        if remedy == "withdraw":
            call(tom, "DELETE", largest, 204)
        elif remedy == "remove-drafts":
            remove_drafts(pia, other)
        else:
            server.kill()
            server.wait()
            server = start(STET_MEMORY="256M", DATA=remedy)
        assert len(call(tom, "POST", f"{sheet}/commits", 200, {"steps": [1]})["commits"]) == 1
    finally:
        server.kill()
        server.wait()
