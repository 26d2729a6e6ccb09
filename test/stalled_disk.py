#!/usr/bin/env python3
"""Hangs the built server's calls on its files with strace, on the real clock."""
import asyncio
import os
import pathlib

from helpers.harness import SLAB_NAMES, begin_slab, server
from helpers.stalls import CannotTrace, delaying, rides_out_the_stall, warned_on_time


async def warnings_come_while_a_call_hangs(call):
    with server(call, SLAB_NAMES) as process:
        site, pump, truck, other = await begin_slab(bond_time=14, silence_limit=4)
        with delaying(process, call, "100s") as strace:
            await warned_on_time([truck, site], bond_time=14)
            await rides_out_the_stall(truck, end_stall=strace.kill)


try:
    for hung_call in ["pwrite64", "fdatasync"]:
        asyncio.run(warnings_come_while_a_call_hangs(hung_call))
except CannotTrace as reason:
    pathlib.Path(os.environ["SKIP_FILE"]).write_text(str(reason))
