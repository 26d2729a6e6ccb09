#!/usr/bin/env python3
"""Fills the built server's memory until a MIX is refused, and then sends it STOPs."""
import asyncio
import itertools

from helpers.harness import Client, server

# The longest names fill the memory soonest.
FILLER_POUR = "p" * 32
FILLER_TRUCKS = [f"truck-{t:026}" for t in range(16)]


async def book_until_refused(t):
    """Each load is too large to empty in time, so it's rejected at once and frees its truck."""
    truck = await Client.connect(FILLER_TRUCKS[t])
    for load in itertools.count(t, len(FILLER_TRUCKS)):
        reply = await truck.send(f"MIX {load:032} {FILLER_POUR} 100000 0")
        if reply != ["OK"]:
            return reply


async def stop_when_memory_is_short():
    names = ["site-kim", "pump-a", "truck-1"]
    with server("data", names + FILLER_TRUCKS, "--clock", "test", STET_MEMORY="32M"):
        site, pump, truck = [await Client.connect(name) for name in names]
        await site.does("OPEN slab pump-a 5400 2700 500 300")
        await truck.does("MIX 101 slab 8000 0", "DEPART 101", "ARRIVE 101")
        await pump.does("RESUME slab 1")

        await site.does(f"OPEN {FILLER_POUR} pump-b 5400 2700 500 300")
        refusals = await asyncio.gather(*map(book_until_refused, range(len(FILLER_TRUCKS))))
        assert all(refusal == ["ERR", "down"] for refusal in refusals), refusals

        assert truck.lines["LOAD 101"]["do"] == "discharge"
        await pump.does("STOP slab")
        await truck.sees("LOAD 101", "do", "hold")
        await site.does("STOP slab")
        await truck.sees("POUR slab", "state", "halted")


asyncio.run(stop_when_memory_is_short())
