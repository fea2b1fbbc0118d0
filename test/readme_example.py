#!/usr/bin/env python3
"""Runs the month end that README.md shows, and expects the sheet and the balances that it gives."""
import json
import os
import re
import subprocess
from pathlib import Path

from servers import ADMIN_TOKEN, PORTS, two_copies

README = (Path(__file__).resolve().parent.parent / "README.md").read_text(encoding="utf-8")


def blocks(language):
    return re.findall(rf"```{language}\n(.*?)```", README, re.DOTALL)


commands = "".join(blocks("sh")).replace(":8080", f":{PORTS[0]}")
with two_copies():
    printed = subprocess.check_output(
        ["sh", "-ec", commands], env={**os.environ, "ADMIN_TOKEN": ADMIN_TOKEN}, encoding="utf-8"
    )

[sheet] = blocks("csv")
assert sheet in printed and '"error"' not in printed, printed
parties = json.loads(printed.strip().splitlines()[-1])["items"]
assert [party["balance"] for party in parties] == [0, 0, 0], printed
