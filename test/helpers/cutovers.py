"""The settlements and sheets that the scripts share."""
from helpers.client import call

NUUK = "/settlements/nuuk"


def joins_on(cable, lines):
    joins = []
    for n in range(1, lines + 1):
        wire = {"pair": [cable, n]}
        joins += [
            {"at": "ex", "a": {"port": n}, "b": wire},
            {"at": "hill", "a": wire, "b": {"house": f"house{n}"}},
        ]
    return joins


def cutover_of(lines):
    """Returns a settlement's records, and a sheet that moves its lines from one cable to another."""
    records = {
        "name": "nuuk",
        "exchange": "ex",
        "cables": [{"name": each, "from": "ex", "to": "hill", "pairs": lines} for each in ["old", "new"]],
        "subscribers": [{"name": f"house{n}", "port": n, "cabinet": "hill"} for n in range(1, lines + 1)],
        "joins": joins_on("old", lines),
    }
    steps = [{"action": "disconnect", **join} for join in joins_on("old", lines)]
    steps += [{"action": "join", **join} for join in joins_on("new", lines)]
    return records, {"title": "Cutover", "steps": steps}


def begin(planner, technician, records, upload):
    """Enters a settlement and has its sheet approved. Returns the sheet's path."""
    call(planner, "POST", "/settlements", 201, records)
    sheet = f"{NUUK}/sheets/" + call(technician, "POST", f"{NUUK}/sheets", 201, upload)["id"]
    call(planner, "POST", f"{sheet}/approve", 200)
    return sheet


def report_up_to(token, sheet, last):
    return call(token, "POST", f"{sheet}/commits", 200, {"steps": list(range(1, last + 1))})


def finish(token, sheet, last):
    finished = report_up_to(token, sheet, last)
    assert finished["status"] == "finished" and finished["outages"] == []


def longest_name(text):
    """Pads a name to the most characters that it may have, so that it takes the most memory."""
    return text.ljust(32, "-")


def cabinet(depth):
    return longest_name(f"cabinet{depth}")


def pair(leg, line):
    return {"pair": [longest_name(f"{leg}-{line // 2500}"), line % 2500 + 1]}


def house(line):
    return {"house": longest_name(f"house{line}")}


# Each line runs through five cables, so the lines use all 50,000 pairs and have 60,000 joins.
LINES, LEGS = 10_000, 5


def largest_records():
    joins = []
    for line in range(LINES):
        wires = [{"port": line + 1}] + [pair(leg, line) for leg in range(LEGS)] + [house(line)]
        joins += [{"at": cabinet(i), "a": wires[i], "b": wires[i + 1]} for i in range(LEGS + 1)]
    return {
        "name": "nuuk",
        "exchange": cabinet(0),
        "cables": [
            {"name": longest_name(f"{leg}-{i}"), "from": cabinet(leg), "to": cabinet(leg + 1), "pairs": 2500}
            for leg in range(LEGS)
            for i in range(LINES // 2500)
        ],
        "subscribers": [
            {"name": house(line)["house"], "port": line + 1, "cabinet": cabinet(LEGS)}
            for line in range(LINES)
        ],
        "joins": joins,
        "faulty_pairs": [],
    }


# Moves half of the lines along by one pair on their second leg, in 20,000 steps. The first 10,000
# are at the near end of that leg.
def largest_sheet():
    steps, moved = [], LINES // 2
    for at, leg in [(cabinet(1), 0), (cabinet(2), 2)]:
        for line in range(moved):
            stays = pair(leg, line)
            steps.append({"action": "disconnect", "at": at, "a": stays, "b": pair(1, line)})
            steps.append({"action": "join", "at": at, "a": stays, "b": pair(1, (line + 1) % moved)})
    return {"title": "x" * 200, "steps": steps}
