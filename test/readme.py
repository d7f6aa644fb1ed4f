#!/usr/bin/env python3
# Runs README.md's example on the built server, and expects the reply that's shown there.
import json
import os
import re
import subprocess
from datetime import date, timedelta
from pathlib import Path

README = (Path(__file__).resolve().parent.parent / "README.md").read_text()


def block(language):
    return re.search(f"```{language}\n(.*?)```", README, re.DOTALL)[1]


def today():
    in_stockholm = {**os.environ, "TZ": "Europe/Stockholm"}
    printed = subprocess.check_output(["date", "+%F"], env=in_stockholm, text=True)
    return date.fromisoformat(printed.strip())


settings = {**os.environ, "ADMIN_NAME": "boss", "ADMIN_PASSWORD": "a long password"}
server = subprocess.Popen([os.environ["PROGRAM"]], env=settings, stdout=subprocess.PIPE, text=True)
try:
    assert server.stdout.readline().startswith("ready")
    began = today()
    example = block("sh").replace(":8080", f":{os.environ['PORT']}")
    reply = json.loads(subprocess.check_output(["bash", "-e", "-c", example], timeout=50))

    shown = json.loads(block("json"))
    remaining = shown["remaining"]
    for day, wait in [("earliest", "at_least"), ("latest", "at_most")]:
        remaining[day] = str(began + timedelta(days=remaining[wait]["days"]))

    if today() == began:
        assert reply == shown, reply
    else:
        Path(os.environ["SKIP_FILE"]).write_text("midnight passed while the example ran")
finally:
    server.kill()
