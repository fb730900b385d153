#!/usr/bin/env python3
"""The data folder follows the records, while one caller's reports arrive without a pause."""
from helpers.workloads import report_without_a_pause

report_without_a_pause(25)
