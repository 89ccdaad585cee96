#!/usr/bin/env python3
"""Runs README.md's examples in their order. Each has to succeed, and the first quote is as shown."""
import pathlib
import re
import subprocess

from service import running

README = (pathlib.Path(__file__).resolve().parent.parent / "README.md").read_text()
EXAMPLES = README.split("## Your first quote\n")[1].split("\n## Limits\n")[0]
START, *BLOCKS = re.findall(r"(?:^ {4,}\S.*\n)+", EXAMPLES, re.MULTILINE)
[SHOWN_QUOTE] = [block for block in BLOCKS if block.lstrip().startswith("{")]
COMMANDS = "".join(block for block in BLOCKS if block != SHOWN_QUOTE)
STOP_AT_A_REFUSAL = 'curl() { command curl --fail --show-error "$@"; }\n'

admin, password = re.search(r"ADMIN_NAME=(\S+) ADMIN_PASSWORD=(\S+)", START).groups()
with running(admin=admin, password=password) as service:
    script = STOP_AT_A_REFUSAL + COMMANDS.replace("127.0.0.1:8080", f"127.0.0.1:{service.port}")
    replies = subprocess.run(["sh", "-ec", script], check=True, stdout=subprocess.PIPE, text=True).stdout

    assert "".join(SHOWN_QUOTE.split()) in replies.splitlines(), replies
    assert service.call("GET", "/contracts/A-1/deposits")["items"][2]["voided"]
    assert service.call("GET", "/contracts/A-1")["surrendered_on"] is not None
