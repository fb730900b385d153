#!/usr/bin/env python3
"""Floods the largest cutover with plans. README.md says how to start it."""
import os
import sys

sys.path.insert(0, os.path.join(os.path.dirname(__file__), "..", "test"))
from helpers.cutovers import largest_records, largest_sheet
from helpers.workloads import work_beside_a_flood

work_beside_a_flood((largest_records(), largest_sheet()), "512M", plans=300, seed=3)
