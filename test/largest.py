#!/usr/bin/env python3
"""Takes the built server through a cutover of the largest settlement that it allows."""
from helpers.client import call, fresh_server, hire_staff, propose
from helpers.cutovers import LEGS, LINES, cabinet, largest_records, largest_sheet, longest_name, pair


# Opens a line at each end of its second leg, and joins it again as it was.
def rejoin(line):
    return [
        {"action": action, "at": at, "a": pair(leg, line), "b": pair(1, line)}
        for at, leg in [(cabinet(1), 0), (cabinet(2), 2)]
        for action in ["disconnect", "join"]
    ]


# The same settlement, but the lines of its last cable have gone, and all of that cable is faulty.
def records_with_unused_cable():
    records, kept = largest_records(), LINES - 2500
    return {
        **records,
        "name": "sisimiut",
        "subscribers": records["subscribers"][:kept],
        "joins": records["joins"][: kept * (LEGS + 1)],
        "faulty_pairs": [pair(LEGS - 1, line)["pair"] for line in range(kept, LINES)],
    }


def records_with_most_cables():
    names = [longest_name(f"cable{n}") for n in range(50_000)]
    return {
        "name": "ilulissat",
        "exchange": cabinet(0),
        "cables": [{"name": each, "from": cabinet(0), "to": cabinet(1), "pairs": 1} for each in names],
        "subscribers": [],
        "joins": [],
        "faulty_pairs": [[each, 1] for each in names],
    }


with fresh_server() as server:
    pia, tom = hire_staff()
    nuuk, records = "/settlements/nuuk", largest_records()
    call(pia, "POST", "/settlements", 201, records)
    assert call(tom, "GET", nuuk, 200) == records

    one_more = {"name": "extra", "port": 99_999, "cabinet": "hill"}
    assert call(pia, "POST", f"{nuuk}/subscribers", 409, one_more)["error"] == "too_many_subscribers"

    sheet = f"{nuuk}/sheets/" + call(tom, "POST", f"{nuuk}/sheets", 201, largest_sheet())["id"]
    assert call(pia, "POST", f"{sheet}/approve", 200)["status"] == "approved"
    fault = f"{nuuk}/faults/{longest_name('4-3')}/2500"
    call(tom, "PUT", fault, 204)
    assert call(tom, "GET", f"{nuuk}/sheets", 200)["sheets"][0]["status"] == "suspended"
    call(pia, "DELETE", fault, 204)

    halfway = call(tom, "POST", f"{sheet}/commits", 200, {"steps": list(range(1, 10_001))})
    assert [step["number"] for step in halfway["remaining"]] == list(range(10_001, 20_001))
    assert [(line["port"], line["condition"]) for line in halfway["outages"]] == [
        (port, "crossed") for port in range(1, 5_001)
    ]

    # What was acknowledged is really on the disk.
    server.restart()
    assert call(tom, "GET", sheet, 200) == halfway
    assert call(tom, "GET", f"{nuuk}/outages", 200)["outages"] == halfway["outages"]

    finished = call(tom, "POST", f"{sheet}/commits", 200, {"steps": list(range(1, 20_001))})
    assert finished["status"] == "finished" and finished["outages"] == []

    # A sheet that puts the lines back is canceled, and all of its work is reported afterward.
    undo = largest_sheet()
    for step in undo["steps"]:
        step["action"] = "join" if step["action"] == "disconnect" else "disconnect"
    sheet = f"{nuuk}/sheets/" + call(tom, "POST", f"{nuuk}/sheets", 201, undo)["id"]
    call(pia, "POST", f"{sheet}/approve", 200)
    call(pia, "POST", f"{sheet}/cancel", 200)
    late = call(tom, "POST", f"{sheet}/commits", 200, {"steps": list(range(1, 20_001))})
    assert late["status"] == "canceled" and late["remaining"] == [] and late["outages"] == []

    # The largest amendments: one grows a sheet of four steps to the most, and one drops them all.
    first_line = {"title": "One line", "steps": rejoin(0)}
    sheet = f"{nuuk}/sheets/" + call(tom, "POST", f"{nuuk}/sheets", 201, first_line)["id"]
    call(pia, "POST", f"{sheet}/approve", 200)
    others = [step for line in range(1, LINES // 2) for step in rejoin(line)]
    growth = {"reason": "x" * 200, "add": others}
    call(tom, "DELETE", propose(tom, sheet, growth), 204)
    amendment = propose(tom, sheet, growth)
    assert len(call(tom, "POST", f"{sheet}/commits", 200, {"steps": [1, 2]})["remaining"]) == 2
    grown = call(pia, "POST", f"{amendment}/approve", 200)
    assert [step["number"] for step in grown["remaining"]] == list(range(3, 20_001))

    amendment = propose(tom, sheet, {"reason": "Too late", "drop": list(range(3, 20_001)) * 50})
    emptied = call(pia, "POST", f"{amendment}/approve", 200)
    assert emptied["status"] == "finished" and emptied["outages"] == []
    assert emptied["amendments"][1]["drop"] == grown["remaining"]

    server.restart()
    assert call(tom, "GET", sheet, 200) == emptied

    # A cable is removed while the largest sheet is under way, and so is the first of 50,000.
    in_use = call(pia, "DELETE", f"{nuuk}/cables/{longest_name('4-3')}", 409)
    assert in_use["message"] == f"pair 1 is joined at {cabinet(4)}"

    path, records = "/settlements/sisimiut", records_with_unused_cable()
    call(pia, "POST", "/settlements", 201, records)
    sheet = f"{path}/sheets/" + call(tom, "POST", f"{path}/sheets", 201, largest_sheet())["id"]
    call(pia, "POST", f"{sheet}/approve", 200)
    call(pia, "DELETE", f"{path}/cables/{records['cables'].pop()['name']}", 204)
    assert call(tom, "GET", path, 200) == {**records, "faulty_pairs": []}

    path, records = "/settlements/ilulissat", records_with_most_cables()
    call(pia, "POST", "/settlements", 201, records)
    call(pia, "DELETE", f"{path}/cables/{records['cables'].pop(0)['name']}", 204)
    assert call(tom, "GET", path, 200) == {**records, "faulty_pairs": records["faulty_pairs"][1:]}

    server.stop()
