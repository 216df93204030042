#!/usr/bin/env python3
"""Checks a chair and the widest seat allowed, whose sides are drilled wider than the back."""
from tapered import check_seat

check_seat(back_width=250, front_width=350, side_gap=15.9, least_strands=21, cane_length=800)
check_seat(
    back_width=16_000, front_width=20_000, side_gap=15.9, least_strands=1200, cane_length=100_000
)
