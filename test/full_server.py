#!/usr/bin/env python3
"""A server that drafts have filled refuses plans, and takes the work of a cutover of any size."""
from helpers.client import call, propose
from helpers.cutovers import NUUK, cutover_of, finish, largest_records, largest_sheet, report_up_to
from helpers.filling import (
    CREW_SIZE, OTHER, drafts, fill, junk, outages, remove_drafts, under_way, with_largest_amendment,
)
from helpers.workloads import a_server_that_stays_full


def reports_on_a_whole_cable():
    with under_way(cutover_of(4_800)) as (server, _, tom, crew, sheet):
        assert fill(crew) >= 80_000
        assert len(report_up_to(tom, sheet, 1)["remaining"]) == 19_199
        assert outages(tom) == [("house1", "dead_end")]

        server.restart()
        fill(crew)
        report_up_to(tom, sheet, 9_600)
        assert len(outages(tom)) == 4_800
        finish(tom, sheet, 19_200)


def a_fault_and_the_lists():
    with under_way(cutover_of(2_000)) as (_, _, tom, crew, sheet):
        report_up_to(tom, sheet, 7_999)
        assert fill(crew) >= 80_000
        call(tom, "PUT", f"{NUUK}/faults/new/1", 204)
        assert outages(tom) == [("house1", "faulty_pair"), ("house2000", "dead_end")]
        [heading] = call(tom, "GET", f"{NUUK}/sheets", 200)["sheets"]
        assert (heading["status"], heading["steps_remaining"]) == ("suspended", 1)


def a_withdrawal_and_room_again():
    with under_way(cutover_of(1_000)) as (_, pia, tom, crew, sheet):
        report_up_to(tom, sheet, 3_999)
        amendment = propose(tom, sheet, {"reason": "x", "drop": [4_000]})
        taken = fill(crew)
        assert sum(each["steps_remaining"] for each in drafts(pia)) == taken >= 80_000
        call(tom, "DELETE", amendment, 204)
        assert call(tom, "POST", f"{sheet}/commits", 200, {"steps": [4_000]})["status"] == "finished"

        remove_drafts(pia)
        call(tom, "POST", OTHER, 201, junk(1_000))


def filled_again_before_each_kind_of_work():
    """The largest draft and the largest amendment are among what's removed."""
    with under_way(cutover_of(200)) as (_, pia, tom, crew, sheet):
        draft = call(tom, "POST", OTHER, 201, junk(20_000))
        propose(tom, sheet, {"reason": "Junk", "add": junk(1_000)["steps"]})
        amended, amendment = with_largest_amendment(pia, tom, size=1)

        fill(crew)
        assert len(crew) < CREW_SIZE, "one technician filled the server"
        assert [line["subscriber"] for line in report_up_to(tom, sheet, 1)["outages"]] == ["house1"]

        fill(crew)
        call(tom, "DELETE", amendment, 204)
        finish(tom, amended, 1)

        fill(crew)
        finish(tom, sheet, 800)

        fill(crew)
        call(tom, "PUT", f"{NUUK}/faults/new/2", 204)
        assert outages(tom) == [("house2", "faulty_pair")]

        # One member removes their own draft, and then a planner removes the rest.
        fill(crew)
        call(tom, "DELETE", f"{OTHER}/{draft['id']}", 204)
        remove_drafts(pia)
        call(tom, "POST", OTHER, 201, junk(1_000))


def reports_on_the_largest_cutover():
    with under_way((largest_records(), largest_sheet()), "512M") as (_, _, tom, crew, sheet):
        assert fill(crew) >= 80_000
        report_up_to(tom, sheet, 10_000)
        assert len(outages(tom)) == 5_000
        finish(tom, sheet, 20_000)


def each_kind_of_plan_is_refused():
    with under_way(cutover_of(200)) as (server, pia, tom, crew, sheet):
        first = call(tom, "POST", OTHER, 201, junk(1), key="first")
        taken = fill(crew)
        server.restart()
        plans = [
            (OTHER, junk(1)),
            (f"{sheet}/amendments", {"reason": "x", "drop": [1]}),
            ("/settlements", {"name": "third", "exchange": "ex"}),
        ]
        for path, body in plans:
            assert call(pia, "POST", path, 507, body)["error"] == "memory"
        assert call(tom, "POST", OTHER, 201, junk(1), key="first") == first
        assert sum(each["steps_remaining"] for each in drafts(pia)) == taken + 1

        # There are 128,000 entries, but for too few to make a sheet. The two settlements have
        # 1,022 of them, and the cutover has 810.
        headings = drafts(pia)
        spare = 128_000 - 1_022 - 810 - sum(10 + each["steps_remaining"] for each in headings)
        assert 0 <= spare <= 10
        call(pia, "DELETE", f"{OTHER}/{headings[-2]['id']}", 204)
        call(pia, "POST", OTHER, 507, junk(1_000 + spare + 1))
        call(pia, "POST", OTHER, 201, junk(1_000 + spare))

        # The proposal and the settlement would get 409 now, had they been saved.
        remove_drafts(pia)
        for path, body in plans:
            call(pia, "POST", path, 201, body)


reports_on_a_whole_cable()
a_fault_and_the_lists()
a_server_that_stays_full(reports=50)
a_withdrawal_and_room_again()
filled_again_before_each_kind_of_work()
reports_on_the_largest_cutover()
each_kind_of_plan_is_refused()
