#!/usr/bin/env python3
"""Pours 320 trucks through the built server, on one pump and then on as many as there can be."""
import asyncio
import time

from helpers.harness import Client, server


async def large_site(pour_count, truck_count):
    pump_names = [f"pump-{p}" for p in range(pour_count)]
    truck_names = [f"truck-{t}" for t in range(truck_count)]
    with server(f"large-{pour_count}", ["site-kim", *pump_names, *truck_names], "--clock", "test"):
        site = await Client.connect("site-kim")
        await site.does(*(f"OPEN {p} pump-{p} 5400 2700 500 30" for p in range(pour_count)))
        pumps = [await Client.connect(name) for name in pump_names]
        trucks = [await Client.connect(name) for name in truck_names]
        await asyncio.gather(*(
            truck.does(f"MIX {t} {t % pour_count} 8000 0", f"DEPART {t}", f"ARRIVE {t}")
            for t, truck in enumerate(trucks)
        ))

        async def pump_all(p, pump):
            await pump.does(f"RESUME {p} 1")
            for _ in range(p, truck_count, pour_count):
                [load] = [key for key, line in pump.lines.items() if line.get("do") == "discharge"]
                done = f"DONE {load.split()[1]} 8000 0"
                await pump.does(done, done)

        began = time.monotonic()
        await asyncio.gather(*(pump_all(p, pump) for p, pump in enumerate(pumps)))
        for t, truck in enumerate(trucks):
            await truck.sees(f"LOAD {t}", "stage", "done")

        await site.does("TIME")
        placed = sum(int(site.lines[f"POUR {p}"]["placed"]) for p in range(pour_count))
        assert placed == 8000 * truck_count
        print(f"{truck_count} trucks, {pour_count} pours: {time.monotonic() - began:.1f} s")


asyncio.run(large_site(pour_count=1, truck_count=320))
asyncio.run(large_site(pour_count=32, truck_count=320))
