#!/usr/bin/env python3
"""Runs a very long queue through the built server, with late trucks and calls."""
import asyncio
import time

from helpers.harness import Client, server


async def long_queue_out_of_order(truck_count):
    """The first half of the trucks are late. The last quarter are called, from the back."""
    names = [f"truck-{t}" for t in range(truck_count)]
    late, called = range(truck_count // 2), range(truck_count * 3 // 4, truck_count)
    with server("data", ["site-kim", "pump-a", *names], "--clock", "test"):
        site, pump, *trucks = [await Client.connect(name) for name in ["site-kim", "pump-a", *names]]
        await site.does("OPEN slab pump-a 5400 2700 500 30 0")
        for t, truck in enumerate(trucks):
            await truck.does(f"MIX {t} slab 8000 0", f"DEPART {t}")
            if t not in late:
                await truck.does(f"ARRIVE {t}")

        began = time.monotonic()
        await site.does(*(f"CALL {t}" for t in reversed(called)))
        await pump.does("RESUME slab 1")
        for t in [*reversed(called), *range(late.stop, called.start)]:
            assert pump.lines[f"LOAD {t}"]["do"] == "discharge", t
            await pump.does(f"DONE {t} 8000 0")

        for t in late:
            await trucks[t].sees(f"LOAD {t}", "passed", str(truck_count - len(late)))
            assert trucks[t].lines[f"LOAD {t}"]["place"] == str(t + 1)

        print(f"{truck_count} trucks, out of order: {time.monotonic() - began:.1f} s")


asyncio.run(long_queue_out_of_order(truck_count=320))
