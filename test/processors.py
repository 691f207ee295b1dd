#!/usr/bin/env python3
# Trains with the built program, $PROGRAM, as older x86-64 processors would run it. It runs in an
# empty folder.
import os
import platform
import subprocess
import sys
from pathlib import Path

if platform.machine() != "x86_64":
    Path(os.environ["SKIP_FILE"]).write_text("it imitates x86-64 processors")
    sys.exit()

# The program asks which vector registers it may use with one instruction, xgetbv. A copy that has
# `mov al, ANSWER; nop` in its place takes the paths that an older processor would.
XGETBV = b"\x0f\x01\xd0"
NO_AVX = 0b011


def imitation(name, answer):
    program = Path(os.environ["PROGRAM"]).read_bytes()
    assert program.count(XGETBV) == 1, "the program no longer asks the processor in one place"
    copy = Path(name).resolve()
    copy.write_bytes(program.replace(XGETBV, bytes([0xB0, answer, 0x90])))
    copy.chmod(0o755)
    return copy


# A thousand iterations should take seconds, so this allows ten for each.
old = imitation("no-avx", NO_AVX)
subprocess.run([old, "train", "old.save", "-n", "3000", "-t", "1"], check=True, timeout=30)
