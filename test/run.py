#!/usr/bin/env python3
"""Runs the built server on real sockets: a pour on the real clock, and a very large site.

The test runner sets PROGRAM and PORT.
"""
import asyncio
import contextlib
import os
import resource
import subprocess
import time

PORT = int(os.environ["PORT"])


def token_of(name):
    return f"the-secret-token-of-{name}"


@contextlib.contextmanager
def server(folder, names, *flags, max_files=None, **variables):
    tokens = ",".join(f"{name}:{token_of(name)}" for name in names)
    process = subprocess.Popen(
        [os.environ["PROGRAM"], "--listen", f"127.0.0.1:{PORT}", "--data", folder, *flags],
        env={**os.environ, "TOKENS": tokens, **variables},
        stdout=subprocess.PIPE,
        preexec_fn=max_files and (lambda: resource.setrlimit(resource.RLIMIT_NOFILE, (max_files,) * 2)),
    )
    try:
        assert process.stdout.readline().startswith(b"listening"), "the server didn't start"
        yield process
    finally:
        process.kill()
        process.wait()


class Client:
    """Reads all the time, and remembers the last line about each pour, warning and load."""

    @classmethod
    async def connect(cls, name):
        self = cls()
        self.lines, self.replies = {}, asyncio.Queue()
        reader, self.writer = await asyncio.open_connection("127.0.0.1", PORT)
        self.task = asyncio.create_task(self.read(reader))
        await self.does(f"HELLO {token_of(name)}")
        return self

    async def read(self, reader):
        with contextlib.suppress(ConnectionResetError):  # One test kills the server.
            async for line in reader:
                words = line.decode().split()
                if words[0] in ("OK", "ERR"):
                    self.replies.put_nowait(words)
                else:
                    self.lines[" ".join(words[:2])] = dict(word.split("=") for word in words[2:])

    async def send(self, line):
        self.writer.write(f"{line}\n".encode())
        return await asyncio.wait_for(self.replies.get(), 60)

    async def does(self, *lines):
        for line in lines:
            reply = await self.send(line)
            assert reply[0] == "OK", (line, reply)

    async def sees(self, subject, field, value):
        give_up = time.monotonic() + 60
        while self.lines.get(subject, {}).get(field) != value:
            assert time.monotonic() < give_up, (subject, field, value, self.lines.get(subject))
            await asyncio.sleep(0.005)


SLAB_NAMES = ["site-kim", "pump-a", "truck-1", "truck-2"]


async def begin_slab(bond_time=2700, silence_limit=30):
    """Leaves load 101 discharging, with 102 waiting behind it, and returns the four clients."""
    site, pump, *trucks = [await Client.connect(name) for name in SLAB_NAMES]
    await site.does(f"OPEN slab pump-a 5400 {bond_time} 500 {silence_limit}")
    now = (await site.send("TIME"))[1].removeprefix("time=")
    for load, truck in enumerate(trucks, 101):
        await truck.does(f"MIX {load} slab 8000 {now}", f"DEPART {load}", f"ARRIVE {load}")

    await pump.does("RESUME slab 1")
    return site, pump, *trucks


async def silent_pump_and_a_crash():
    names = ["site-kim", "pump-a", "truck-1"]
    with server("small", names):
        site, pump, truck = [await Client.connect(name) for name in names]
        now = (await truck.send("TIME"))[1].removeprefix("time=")
        await site.does("OPEN slab pump-a 5400 8 500 4")
        await truck.does(f"MIX one slab 8000 {now}", "DEPART one", "ARRIVE one")
        await pump.does("RESUME slab 1")
        assert pump.lines["LOAD one"]["do"] == "discharge"
        await truck.sees("LOAD one", "do", "hold")
        await truck.sees("WARN slab", "level", "cold")

    with server("small", names) as process:
        site, pump, truck = [await Client.connect(name) for name in names]
        assert await pump.send("RESUME slab 2") == ["ERR", "cold"]
        await site.does(f"OVERRIDE slab {site.lines['POUR slab']['deadline']}")
        await pump.does("RESUME slab 2")
        assert pump.lines["LOAD one"]["do"] == "discharge"
        process.terminate()
        assert process.wait(20) == 0


async def large_site(pour_count, truck_count):
    pump_names = [f"pump-{p}" for p in range(pour_count)]
    truck_names = [f"truck-{t}" for t in range(truck_count)]
    with server(f"large-{pour_count}", ["site-kim", *pump_names, *truck_names], "--clock", "test"):
        site = await Client.connect("site-kim")
        await site.does(*(f"OPEN {p} pump-{p} 5400 2700 500 30" for p in range(pour_count)))
        pumps = [await Client.connect(name) for name in pump_names]
        trucks = [await Client.connect(name) for name in truck_names]
        await asyncio.gather(*(
            truck.does(f"MIX {t} {t % pour_count} 8000 0", f"DEPART {t}", f"ARRIVE {t}")
            for t, truck in enumerate(trucks)
        ))

        async def pump_all(p, pump):
            await pump.does(f"RESUME {p} 1")
            for _ in range(p, truck_count, pour_count):
                [load] = [key for key, line in pump.lines.items() if line.get("do") == "discharge"]
                done = f"DONE {load.split()[1]} 8000 0"
                await pump.does(done, done)

        began = time.monotonic()
        await asyncio.gather(*(pump_all(p, pump) for p, pump in enumerate(pumps)))
        for t, truck in enumerate(trucks):
            await truck.sees(f"LOAD {t}", "stage", "done")

        await site.does("TIME")
        placed = sum(int(site.lines[f"POUR {p}"]["placed"]) for p in range(pour_count))
        assert placed == 8000 * truck_count
        print(f"{truck_count} trucks, {pour_count} pours: {time.monotonic() - began:.1f} s")


if __name__ == "__main__":
    asyncio.run(silent_pump_and_a_crash())
    asyncio.run(large_site(pour_count=1, truck_count=320))
    asyncio.run(large_site(pour_count=32, truck_count=320))
