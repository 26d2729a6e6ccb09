#!/usr/bin/env python3
"""Sends the built server lines in one write, and hangs up without reading anything."""
import asyncio
import fcntl
import socket
import struct
import termios

from helpers.harness import PORT, SLAB_NAMES, begin_slab, server, token_of


def send_and_hang_up(name, text, resets):
    with socket.create_connection(("127.0.0.1", PORT)) as brief:
        brief.setsockopt(socket.SOL_SOCKET, socket.SO_LINGER, struct.pack("ii", resets, 0))
        brief.sendall(f"HELLO {token_of(name)}\n{text}".encode())


async def every_stop_is_carried_out():
    with server("data", SLAB_NAMES, "--clock", "test"):
        site, pump, truck, other = await begin_slab()
        for attempt in range(1, 21):
            resets, total, hold = attempt % 2, 100 * attempt, 2 * attempt
            send_and_hang_up("pump-a", f"PUMPED 101 {total} 0\n" + "BEAT slab\n" * 5 + "STOP slab\n", resets)
            await truck.sees("POUR slab", "hold", str(hold))
            await truck.does("TIME")
            assert truck.lines["POUR slab"]["state"] == "stopped"
            assert (truck.lines["LOAD 101"]["do"], truck.lines["LOAD 101"]["placed"]) == ("hold", str(total))

            await pump.does(f"RESUME slab {hold}")
            send_and_hang_up("site-kim", "TIME\nSTOP slab\n", resets)
            await truck.sees("POUR slab", "hold", str(hold + 1))
            assert truck.lines["POUR slab"]["state"] == "halted"
            await site.does(f"RELEASE slab {hold + 1}")
            await pump.does(f"RESUME slab {hold + 1}")


async def as_many_lines_as_can_wait():
    with server("many", SLAB_NAMES, "--clock", "test"):
        site, *others = await begin_slab()
        lines = "BEAT slab\n" * 5_000 + "TIME\n" * 14_999 + "STOP slab\n"
        with socket.create_connection(("127.0.0.1", PORT)) as brief:
            brief.sendall(f"HELLO {token_of('pump-a')}\n{lines}".encode())
            # Closing would discard what hasn't yet reached the server.
            while any(fcntl.ioctl(brief, termios.TIOCOUTQ, bytes(4))):
                await asyncio.sleep(0.005)

        await site.sees("POUR slab", "state", "stopped")


async def a_sender_that_still_listens_is_answered():
    with server("listens", SLAB_NAMES, "--clock", "test"):
        site, pump, *trucks = await begin_slab()
        pump.writer.write(b"BEAT slab\n" * 2_000 + b"STOP slab\n")
        pump.writer.write_eof()
        await asyncio.wait_for(pump.task, 60)
        assert pump.replies.qsize() == 2_001 and pump.lines["POUR slab"]["state"] == "stopped"


asyncio.run(every_stop_is_carried_out())
asyncio.run(as_many_lines_as_can_wait())
asyncio.run(a_sender_that_still_listens_is_answered())
