"""Delays the built server's calls on its files with strace, and checks how it copes."""
import asyncio
import contextlib
import pathlib
import shutil
import subprocess
import time

from .harness import Client


class CannotTrace(Exception):
    pass


@contextlib.contextmanager
def delaying(process, call, delay):
    if not shutil.which("strace"):
        raise CannotTrace("strace isn't installed")

    strace = subprocess.Popen([
        "strace", "-qf", "-o", "/dev/null", "-p", str(process.pid),
        "-e", f"trace={call}", "-e", f"inject={call}:delay_enter={delay}",
    ])
    try:
        while "TracerPid:\t0\n" in pathlib.Path(f"/proc/{process.pid}/status").read_text():
            if strace.poll() is not None:
                raise CannotTrace("strace can't attach to the server")
            time.sleep(0.01)

        yield strace
    finally:
        strace.kill()
        strace.wait()


async def warned_on_time(clients, bond_time):
    """The pump says nothing more. Each line has to come within two seconds of its time."""
    await clients[0].does("TIME")
    deadline = int(clients[0].lines["POUR slab"]["deadline"])
    for due, subject, field, value in sorted([
        (int(clients[0].lines["LOAD 101"]["until"]), "LOAD 101", "do", "hold"),
        (deadline - (bond_time + 1) // 2, "WARN slab", "level", "near"),
        (deadline - (bond_time + 3) // 4, "WARN slab", "level", "urgent"),
        (deadline, "WARN slab", "level", "cold"),
    ]):
        for client in clients:
            await client.sees(subject, field, value)
            assert due <= time.time() <= due + 2, (value, time.time() - due)


async def rides_out_the_stall(truck, end_stall):
    """The site can sign in during the stall, and its STOP is saved afterward."""
    site = await Client.connect("site-kim")
    stop = asyncio.create_task(site.does("STOP slab"))
    await asyncio.sleep(1)
    assert not stop.done(), "the disk didn't stall"
    end_stall()
    await stop
    await truck.sees("POUR slab", "hold", "3")
