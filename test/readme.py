#!/usr/bin/env python3
# Types README.md's examples into the built program, in order. Each has to succeed with no warning,
# and each part of a sheet that's shown has to come from the last command before it.
import os, pathlib, re, shlex, subprocess, textwrap

readme = (pathlib.Path(__file__).resolve().parent.parent / "README.md").read_text(encoding="utf-8")
printed = None
for block in map(textwrap.dedent, re.findall(r"(?:^    .*\n)+", readme, re.MULTILINE)):
    if not block.startswith("catchshare "):
        assert block in printed, (block, printed)
        continue

    for command in block.splitlines():
        arguments = shlex.split(command)[1:]
        done = subprocess.run([os.environ["PROGRAM"], *arguments], capture_output=True, text=True)
        assert (done.returncode, done.stderr) == (0, ""), (command, done.stderr)
        printed = done.stdout

assert printed is not None, "README.md has no examples"
