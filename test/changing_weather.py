#!/usr/bin/env python3
"""Changes the bond time of a pour with a very long queue, on the built server."""
import asyncio
import time

from helpers.harness import Client, server


async def everyone_follows_each_change(truck_count):
    names = [f"truck-{t}" for t in range(truck_count)]
    with server("data", ["site-kim", "pump-a", *names], "--clock", "test"):
        site, pump, *trucks = [await Client.connect(name) for name in ["site-kim", "pump-a", *names]]
        await site.does("OPEN slab pump-a 5400 2700 500 3600")
        await asyncio.gather(*(
            truck.does(f"MIX {t} slab 8000 0", f"DEPART {t}", f"ARRIVE {t}")
            for t, truck in enumerate(trucks)
        ))
        await pump.does("RESUME slab 1")
        await site.does("CLOCK 600")

        began = time.monotonic()
        for change, (bond_time, deadline, cleared_until) in enumerate(
            [(604800, 604800, ["3600"]), (1800, 1800, ["1800"]), (1, 1, []), (604800, 1, [])], 1
        ):
            await site.does(f"BOND slab {change} {bond_time}")
            for truck in trucks:
                await truck.sees("POUR slab", "changes", str(change))
                assert truck.lines["POUR slab"]["deadline"] == str(deadline)

            await asyncio.gather(*(truck.does("TIME") for truck in trucks))
            loads = [truck.lines[f"LOAD {t}"] for t, truck in enumerate(trucks)]
            assert [load["until"] for load in loads if load["do"] == "discharge"] == cleared_until

        print(f"{truck_count} trucks, 4 changes: {time.monotonic() - began:.1f} s")


asyncio.run(everyone_follows_each_change(truck_count=320))
