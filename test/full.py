#!/usr/bin/env python3
"""Fills the built server's memory with sheets, reports work and a fault, and then makes room.

Then it starts the server on more drafts than it would take, as older data may have, and tries each
way of making room for a report that doesn't fit.
"""
from helpers.client import call, hire_staff, propose, start
from helpers.cutovers import NUUK, begin, cutover_of
from helpers.filling import OTHER, fill, hire_crew, junk, remove_drafts

LINES, CREW = 200, 20

server = start(STET_MEMORY="128M")
try:
    pia, tom = hire_staff()
    crew = hire_crew(CREW)
    call(pia, "POST", "/settlements", 201, {"name": "other", "exchange": "ex"})
    sheet = begin(pia, tom, *cutover_of(LINES))
    draft = call(tom, "POST", OTHER, 201, junk(20_000))
    propose(tom, sheet, {"reason": "Junk", "add": junk(1_000)["steps"]})

    ports = {"action": "join", "at": "ex", "a": {"port": 1}, "b": {"port": 2}}
    amended = f"{OTHER}/" + call(tom, "POST", OTHER, 201, {"title": "Ports", "steps": [ports]})["id"]
    call(pia, "POST", f"{amended}/approve", 200)
    largest = propose(tom, amended, {"reason": "Junk", "add": junk(19_999)["steps"]})

    fill(crew)
    assert len(crew) < CREW, "one technician filled the server"
    opened = call(tom, "POST", f"{sheet}/commits", 200, {"steps": [1]})
    assert [line["subscriber"] for line in opened["outages"]] == ["house1"]

    fill(crew)
    call(tom, "DELETE", largest, 204)
    assert call(tom, "POST", f"{amended}/commits", 200, {"steps": [1]})["status"] == "finished"

    fill(crew)
    finished = call(tom, "POST", f"{sheet}/commits", 200, {"steps": list(range(1, 4 * LINES + 1))})
    assert finished["status"] == "finished" and finished["outages"] == []

    fill(crew)
    call(tom, "PUT", f"{NUUK}/faults/new/2", 204)
    outages = call(tom, "GET", f"{NUUK}/outages", 200)["outages"]
    assert [line["subscriber"] for line in outages] == ["house2"]

    # One member removes their own draft, and then a planner removes the rest.
    fill(crew)
    call(tom, "DELETE", f"{OTHER}/{draft['id']}", 204)
    remove_drafts(pia)
    call(tom, "POST", OTHER, 201, junk(1_000))
finally:
    server.kill()
    server.wait()

# The drafts that are taken with 352M fill three quarters of 128M, where the store itself is full.
for remedy in ["withdraw", "remove-drafts", "add-memory"]:
    server = start(STET_MEMORY="352M", DATA=remedy)
    try:
        pia, tom = hire_staff()
        crew = hire_crew(CREW)
        call(pia, "POST", "/settlements", 201, {"name": "other", "exchange": "ex"})
        steps = [ports, {**ports, "a": {"port": 3}, "b": {"port": 4}}]
        sheet = f"{OTHER}/" + call(tom, "POST", OTHER, 201, {"title": "Ports", "steps": steps})["id"]
        call(pia, "POST", f"{sheet}/approve", 200)
        largest = propose(tom, sheet, {"reason": "Junk", "add": junk(19_998)["steps"]})

        fill(crew)
        server.kill()
        server.wait()
        server = start(STET_MEMORY="128M", DATA=remedy)
        call(tom, "POST", f"{sheet}/commits", 507, {"steps": [1]})
        assert call(tom, "GET", "/settlements/other", 200)["joins"] == []

        if remedy == "withdraw":
            call(tom, "DELETE", largest, 204)
        elif remedy == "remove-drafts":
            remove_drafts(pia)
        else:
            server.kill()
            server.wait()
            server = start(STET_MEMORY="256M", DATA=remedy)
        assert len(call(tom, "POST", f"{sheet}/commits", 200, {"steps": [1]})["commits"]) == 1
    finally:
        server.kill()
        server.wait()
