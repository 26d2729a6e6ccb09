#!/usr/bin/env python3
"""Lets a pour go silent and then cold on the real clock, and resumes it after a crash."""
import asyncio

from helpers.harness import Client, server


async def silent_pump_and_a_crash():
    names = ["site-kim", "pump-a", "truck-1"]
    with server("small", names):
        site, pump, truck = [await Client.connect(name) for name in names]
        now = (await truck.send("TIME"))[1].removeprefix("time=")
        await site.does("OPEN slab pump-a 5400 8 500 4")
        await truck.does(f"MIX one slab 8000 {now}", "DEPART one", "ARRIVE one")
        await pump.does("RESUME slab 1")
        assert pump.lines["LOAD one"]["do"] == "discharge"
        await truck.sees("LOAD one", "do", "hold")
        await truck.sees("WARN slab", "level", "cold")

    with server("small", names) as process:
        site, pump, truck = [await Client.connect(name) for name in names]
        assert await pump.send("RESUME slab 2") == ["ERR", "cold"]
        await site.does(f"OVERRIDE slab {site.lines['POUR slab']['deadline']}")
        await pump.does("RESUME slab 2")
        assert pump.lines["LOAD one"]["do"] == "discharge"
        process.terminate()
        assert process.wait(20) == 0


asyncio.run(silent_pump_and_a_crash())
