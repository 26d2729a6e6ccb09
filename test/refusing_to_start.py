#!/usr/bin/env python3
"""Checks the built server's exit codes when it can't start."""
import asyncio
import os
import subprocess

from helpers.harness import PORT, Client, server, token_of


def exit_code(folder, name="site-kim", **variables):
    return subprocess.run(
        [os.environ["PROGRAM"], "--listen", f"127.0.0.1:{PORT + 1}", "--data", folder],
        env={**os.environ, "TOKENS": f"{name}:{token_of(name)}", **variables},
        timeout=60,
    ).returncode


async def a_second_server_leaves_the_first_alone():
    with server("data", ["site-kim"], "--clock", "test"):
        site = await Client.connect("site-kim")
        assert exit_code("data") == 3
        assert await site.send("TIME") == ["OK", "time=0"]


asyncio.run(a_second_server_leaves_the_first_alone())
assert exit_code("no-role", name="kim") == 2
assert exit_code("missing", DATA_THERE="1") == 2
