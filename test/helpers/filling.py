"""Fills the built server with drafts."""
import contextlib

from helpers.client import call, fresh_server, hire, hire_staff, log_in, send
from helpers.cutovers import NUUK, begin

OTHER = "/settlements/other/sheets"


def junk(size):
    wire = {"house": "x" * 32}
    step = {"action": "join", "at": "x" * 32, "a": wire, "b": wire}
    return {"title": "Junk", "steps": [step] * size}


def hire_crew(size):
    root = log_in("root")
    return [hire(root, f"filler{n}", "technician") for n in range(size)]


@contextlib.contextmanager
def under_way(cutover, memory="128M"):
    """Gives a server, a planner, a technician, a crew to fill it, and the cutover's path."""
    with fresh_server(STET_MEMORY=memory) as server:
        pia, tom = hire_staff()
        call(pia, "POST", "/settlements", 201, {"name": "other", "exchange": "ex"})
        yield server, pia, tom, hire_crew(40), begin(pia, tom, *cutover)


def fill(crew):
    """Uploads ever smaller sheets until there's no room for one step, and returns the steps taken.

    A technician who reaches a limit on drafts leaves the crew.
    """
    taken = 0
    for size in [1_000, 30, 1]:
        while True:
            status, answer = send(crew[0], "POST", OTHER, junk(size))
            if status == 507:
                break
            if status == 201:
                taken += size
            else:
                assert (status, answer["error"]) == (409, "too_many_drafts"), answer
                crew.pop(0)
    return taken


def drafts(token):
    found, page = [], {"next": ""}
    while "next" in page:
        page = call(token, "GET", f"{OTHER}?from={page['next']}", 200)
        found += [each for each in page["sheets"] if each["status"] == "proposed"]
    return found


def remove_drafts(planner):
    for heading in drafts(planner):
        call(planner, "DELETE", f"{OTHER}/{heading['id']}", 204)


def outages(token):
    lines = call(token, "GET", f"{NUUK}/outages", 200)["outages"]
    return [(line["subscriber"], line["condition"]) for line in lines]
