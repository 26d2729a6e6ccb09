#!/usr/bin/env python3
"""Has one truck leak connections to a built server that may only open 1,024 files."""
import asyncio
import resource
import socket

from helpers.harness import PORT, SLAB_NAMES, Client, begin_slab, server, token_of

# This end keeps every connection.
_, most_files = resource.getrlimit(resource.RLIMIT_NOFILE)
resource.setrlimit(resource.RLIMIT_NOFILE, (most_files, most_files))


def leak(count, text):
    """Signs in again and again, and returns the connections, which are still open."""
    leaked = []
    for _ in range(count):
        connection = socket.create_connection(("127.0.0.1", PORT), timeout=60)
        leaked.append(connection)
        connection.sendall(f"HELLO {token_of('truck-1')}\n{text}".encode())
        with connection.makefile() as lines:
            answer = next(line for line in lines if line.startswith(("OK", "ERR", "BYE")))
        assert answer.startswith("OK truck-1"), (len(leaked), answer)

    return leaked


async def the_site_can_still_stop_the_pour(folder, text):
    with server(folder, SLAB_NAMES, "--clock", "test", max_files=1024):
        first_site, pump, *trucks = await begin_slab()
        leaked = await asyncio.to_thread(leak, 2000, text)
        site = await Client.connect("site-kim")
        await site.does("STOP slab")
        await pump.sees("LOAD 101", "do", "hold")
        for connection in leaked:
            connection.close()


asyncio.run(the_site_can_still_stop_the_pour("quiet", ""))
asyncio.run(the_site_can_still_stop_the_pour("busy", "ARRIVE 101\n" * 5))
asyncio.run(the_site_can_still_stop_the_pour("cut-short", "ARRIVE"))
asyncio.run(the_site_can_still_stop_the_pour("nonsense", "NONSENSE\n"))
