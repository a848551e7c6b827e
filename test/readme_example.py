#!/usr/bin/env python3
"""Runs README.md's example on a server with the flags that it gives, and compares the output."""
import contextlib
import io
import pathlib
import re

from client import PORT, running_server

README = (pathlib.Path(__file__).parent.parent / "README.md").read_text(encoding="utf-8")


def blocks(language):
    return "".join(re.findall(f"```{language}\n(.*?)```", README, re.DOTALL))


shown_port, flags = re.search(r"tmp/main --port (\d+)(.*)", blocks("sh")).groups()
with running_server(*flags.split()), contextlib.redirect_stdout(io.StringIO()) as printed:
    exec(blocks("python").replace(shown_port, str(PORT)), {})
assert printed.getvalue() == blocks("text") != "", printed.getvalue()
