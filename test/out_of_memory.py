#!/usr/bin/env python3
"""A server that starts on more drafts than it would take, as older data may have, can be cleared.

Unlike the one in full_server.py it's at the store's own limit, so it may refuse even a report.
"""
from helpers.client import call
from helpers.cutovers import cutover_of, report_up_to
from helpers.filling import (
    OTHER, drafts, fill, junk, outages, ready_to_fill, remove_drafts, under_way, with_largest_amendment,
)


def a_refused_report_fits_after(remedy):
    # The drafts that are taken with 352M fill three quarters of 128M.
    with ready_to_fill("352M") as (server, pia, tom, crew):
        sheet, amendment = with_largest_amendment(pia, tom, size=2)
        fill(crew)
        server.restart(STET_MEMORY="128M")
        call(tom, "POST", f"{sheet}/commits", 507, {"steps": [1]})
        assert call(tom, "GET", "/settlements/other", 200)["joins"] == []

        if remedy == "withdraw":
            call(tom, "DELETE", amendment, 204)
        elif remedy == "remove-drafts":
            remove_drafts(pia)
        else:
            server.restart(STET_MEMORY="256M")
        assert len(report_up_to(tom, sheet, 1)["commits"]) == 1


def every_draft_is_kept_until_it_is_removed():
    with under_way(cutover_of(1_000), "372M") as (server, pia, tom, crew, sheet):
        taken = fill(crew)
        server.restart(STET_MEMORY="128M")
        assert sum(each["steps_remaining"] for each in drafts(pia)) == taken > 340_000
        remove_drafts(pia)
        report_up_to(tom, sheet, 1)
        assert outages(tom) == [("house1", "dead_end")]
        call(tom, "POST", OTHER, 201, junk(1_000))


for remedy in ["withdraw", "remove-drafts", "add-memory"]:
    a_refused_report_fits_after(remedy)
every_draft_is_kept_until_it_is_removed()
