"""Starts the built server, and talks to it on real sockets.

The test runner sets PROGRAM and PORT.
"""
import asyncio
import contextlib
import os
import resource
import subprocess
import time

PORT = int(os.environ["PORT"])


def token_of(name):
    return f"the-secret-token-of-{name}"


@contextlib.contextmanager
def server(folder, names, *flags, max_files=None, **variables):
    tokens = ",".join(f"{name}:{token_of(name)}" for name in names)
    process = subprocess.Popen(
        [os.environ["PROGRAM"], "--listen", f"127.0.0.1:{PORT}", "--data", folder, *flags],
        env={**os.environ, "TOKENS": tokens, **variables},
        stdout=subprocess.PIPE,
        preexec_fn=max_files and (lambda: resource.setrlimit(resource.RLIMIT_NOFILE, (max_files,) * 2)),
    )
    try:
        assert process.stdout.readline().startswith(b"listening"), "the server didn't start"
        yield process
    finally:
        process.kill()
        process.wait()


class Client:
    """Reads all the time, and remembers the last line about each pour, warning and load."""

    @classmethod
    async def connect(cls, name):
        self = cls()
        self.lines, self.replies = {}, asyncio.Queue()
        reader, self.writer = await asyncio.open_connection("127.0.0.1", PORT)
        self.task = asyncio.create_task(self.read(reader))
        await self.does(f"HELLO {token_of(name)}")
        return self

    async def read(self, reader):
        with contextlib.suppress(ConnectionResetError):  # One test kills the server.
            async for line in reader:
                words = line.decode().split()
                if words[0] in ("OK", "ERR"):
                    self.replies.put_nowait(words)
                else:
                    self.lines[" ".join(words[:2])] = dict(word.split("=") for word in words[2:])

    async def send(self, line):
        self.writer.write(f"{line}\n".encode())
        return await asyncio.wait_for(self.replies.get(), 60)

    async def does(self, *lines):
        for line in lines:
            reply = await self.send(line)
            assert reply[0] == "OK", (line, reply)

    async def sees(self, subject, field, value):
        give_up = time.monotonic() + 60
        while self.lines.get(subject, {}).get(field) != value:
            assert time.monotonic() < give_up, (subject, field, value, self.lines.get(subject))
            await asyncio.sleep(0.005)


SLAB_NAMES = ["site-kim", "pump-a", "truck-1", "truck-2"]


async def begin_slab(bond_time=2700, silence_limit=30):
    """Leaves load 101 discharging, with 102 waiting behind it, and returns the four clients."""
    site, pump, *trucks = [await Client.connect(name) for name in SLAB_NAMES]
    await site.does(f"OPEN slab pump-a 5400 {bond_time} 500 {silence_limit}")
    now = (await site.send("TIME"))[1].removeprefix("time=")
    for load, truck in enumerate(trucks, 101):
        await truck.does(f"MIX {load} slab 8000 {now}", f"DEPART {load}", f"ARRIVE {load}")

    await pump.does("RESUME slab 1")
    return site, pump, *trucks
