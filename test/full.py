#!/usr/bin/env python3
"""Fills the built server's memory with sheets, and then reports work and a fault elsewhere."""
from client import call, hire_staff, send, start

LINES = 200


def joins_on(cable):
    joins = []
    for n in range(1, LINES + 1):
        pair = {"pair": [cable, n]}
        joins += [
            {"at": "ex", "a": {"port": n}, "b": pair},
            {"at": "hill", "a": pair, "b": {"house": f"house{n}"}},
        ]
    return joins


records = {
    "name": "saattut",
    "exchange": "ex",
    "cables": [{"name": name, "from": "ex", "to": "hill", "pairs": LINES} for name in ["old", "new"]],
    "subscribers": [{"name": f"house{n}", "port": n, "cabinet": "hill"} for n in range(1, LINES + 1)],
    "joins": joins_on("old"),
}

cutover = [{"action": "disconnect", **join} for join in joins_on("old")]
cutover += [{"action": "join", **join} for join in joins_on("new")]


def fill(token, sheets):
    """Uploads ever smaller sheets, until there's no room even for one step."""
    wire = {"house": "x" * 32}
    step = {"action": "join", "at": "x" * 32, "a": wire, "b": wire}
    for size in [1_000, 30, 1]:
        for _ in range(2_000):
            status, _ = send(token, "POST", sheets, {"title": "Junk", "steps": [step] * size})
            if status != 201:
                break
    assert status == 507, status


server = start(STET_MEMORY="128M")
try:
    pia, tom = hire_staff()
    saattut = "/settlements/saattut"
    call(pia, "POST", "/settlements", 201, records)
    call(pia, "POST", "/settlements", 201, {"name": "other", "exchange": "ex"})
    uploaded = call(tom, "POST", f"{saattut}/sheets", 201, {"title": "Cutover", "steps": cutover})
    sheet = f"{saattut}/sheets/{uploaded['id']}"
    call(pia, "POST", f"{sheet}/approve", 200)

    fill(tom, "/settlements/other/sheets")
    opened = call(tom, "POST", f"{sheet}/commits", 200, {"steps": [1]})
    assert [line["subscriber"] for line in opened["outages"]] == ["house1"]

    fill(tom, "/settlements/other/sheets")
    finished = call(tom, "POST", f"{sheet}/commits", 200, {"steps": list(range(1, 4 * LINES + 1))})
    assert finished["status"] == "finished" and finished["outages"] == []

    fill(tom, "/settlements/other/sheets")
    call(tom, "PUT", f"{saattut}/faults/new/2", 204)
    outages = call(tom, "GET", f"{saattut}/outages", 200)["outages"]
    assert [line["subscriber"] for line in outages] == ["house2"]
finally:
    server.kill()
