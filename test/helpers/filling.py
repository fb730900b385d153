"""Fills the built server with drafts."""
import contextlib

from helpers.client import call, fresh_server, hire, hire_staff, log_in, propose, send
from helpers.cutovers import NUUK, begin

OTHER = "/settlements/other/sheets"
CREW_SIZE = 40


def junk(size):
    wire = {"house": "x" * 32}
    step = {"action": "join", "at": "x" * 32, "a": wire, "b": wire}
    return {"title": "Junk", "steps": [step] * size}


@contextlib.contextmanager
def ready_to_fill(memory):
    """Gives a server with the empty settlement "other", a planner, a technician and a crew to fill it."""
    with fresh_server(STET_MEMORY=memory) as server:
        pia, tom = hire_staff()
        call(pia, "POST", "/settlements", 201, {"name": "other", "exchange": "ex"})
        root = log_in("root")
        yield server, pia, tom, [hire(root, f"filler{n}", "technician") for n in range(CREW_SIZE)]


@contextlib.contextmanager
def under_way(cutover, memory="128M"):
    """Gives the same with a cutover approved, and then that sheet's path."""
    with ready_to_fill(memory) as (server, pia, tom, crew):
        yield server, pia, tom, crew, begin(pia, tom, *cutover)


def with_largest_amendment(planner, technician, size):
    """Has a sheet of a few joins approved in "other", and proposes to add all the steps it can take.

    Returns the paths of the sheet and the amendment.
    """
    steps = [
        {"action": "join", "at": "ex", "a": {"port": 2 * n + 1}, "b": {"port": 2 * n + 2}}
        for n in range(size)
    ]
    sheet = f"{OTHER}/" + call(technician, "POST", OTHER, 201, {"title": "Ports", "steps": steps})["id"]
    call(planner, "POST", f"{sheet}/approve", 200)
    return sheet, propose(technician, sheet, {"reason": "Junk", "add": junk(20_000 - size)["steps"]})


def fill(crew):
    """Uploads ever smaller sheets until there's no room for one step, and returns the steps taken.

    A technician who reaches a limit on drafts leaves the crew.
    """
    taken = 0
    for size in [1_000, 30, 1]:
        while True:
            status, answer = send(crew[0], "POST", OTHER, junk(size))
            if status == 507:
                break
            if status == 201:
                taken += size
            else:
                assert (status, answer["error"]) == (409, "too_many_drafts"), answer
                crew.pop(0)
    return taken


def drafts(token):
    found, page = [], {"next": ""}
    while "next" in page:
        page = call(token, "GET", f"{OTHER}?from={page['next']}", 200)
        found += [each for each in page["sheets"] if each["status"] == "proposed"]
    return found


def remove_drafts(planner):
    for heading in drafts(planner):
        call(planner, "DELETE", f"{OTHER}/{heading['id']}", 204)


def outages(token):
    lines = call(token, "GET", f"{NUUK}/outages", 200)["outages"]
    return [(line["subscriber"], line["condition"]) for line in lines]
