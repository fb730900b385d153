#!/usr/bin/env python3
"""Runs at full length the cases that test/ cuts short. README.md says how to start it."""
import os
import sys

sys.path.insert(0, os.path.join(os.path.dirname(__file__), "..", "test"))
from helpers.workloads import a_server_that_stays_full, report_without_a_pause

report_without_a_pause(200)
a_server_that_stays_full(reports=800)
