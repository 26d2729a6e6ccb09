#!/usr/bin/env python3
"""Delays the built server's syncs with strace, on the real clock. It takes about four minutes.

    stet build && PROGRAM=tmp/main PORT=7000 slow/slow_disk.py
"""
import asyncio
import contextlib
import pathlib
import sys
import tempfile
import time

sys.path.insert(0, str(pathlib.Path(__file__).parent.parent / "test"))
from helpers.harness import SLAB_NAMES, begin_slab, server
from helpers.stalls import delaying, rides_out_the_stall, warned_on_time


@contextlib.contextmanager
def fresh_server():
    with tempfile.TemporaryDirectory() as folder, server(f"{folder}/data", SLAB_NAMES) as process:
        yield process


async def sleep_until(date):
    await asyncio.sleep(date - time.time())


async def warnings_come_during_a_stall():
    with fresh_server() as process:
        began = time.time()
        site, pump, truck, other = await begin_slab(bond_time=130)
        for second in range(10, 60, 10):
            await sleep_until(began + second)
            await pump.does("BEAT slab")

        await sleep_until(began + 59)
        with delaying(process, "fsync", "80s:when=1") as strace:
            await warned_on_time([truck, site], bond_time=130)
            await rides_out_the_stall(truck, end_stall=strace.kill)


async def a_stop_behind_beats_holds_in_time():
    with fresh_server() as process:
        site, pump, truck, other = await begin_slab(silence_limit=10)
        with delaying(process, "fdatasync", "1500ms"):
            for second in range(41):
                if second == 30:
                    stopped = time.time()
                pump.writer.write(b"STOP slab\n" if second == 30 else b"BEAT slab\n")
                await asyncio.sleep(1)

            assert truck.lines["WARN slab"]["level"] == "interrupted"
            for _ in range(41):
                assert truck.lines["LOAD 101"]["do"] == "hold" and time.time() < stopped + 120
                assert await pump.replies.get() == ["OK"]

        assert pump.lines["POUR slab"]["state"] == "stopped"


asyncio.run(warnings_come_during_a_stall())
asyncio.run(a_stop_behind_beats_holds_in_time())
