#!/usr/bin/env python3
"""Checks a chair and the widest seat allowed, whose sides are drilled like the back."""
from tapered import check_seat

check_seat(back_width=250, front_width=350, side_gap=12.5, least_strands=25, cane_length=2500)
check_seat(
    back_width=16_000, front_width=20_000, side_gap=12.5, least_strands=1500, cane_length=30_000
)
