#!/usr/bin/env python3
# Trains with the built program, $PROGRAM, as each kind of x86-64 processor would run it. It runs in
# an empty folder.
import os
import platform
import subprocess
import sys
from pathlib import Path

if platform.machine() != "x86_64":
    Path(os.environ["SKIP_FILE"]).write_text("it imitates x86-64 processors")
    sys.exit()

# The program asks which vector registers it may use with one instruction, xgetbv. A copy that has
# `mov al, ANSWER; nop` in its place takes the paths that an older processor would.
XGETBV = b"\x0f\x01\xd0"
NO_AVX, NO_AVX512 = 0b011, 0b111


def imitation(name, answer):
    program = Path(os.environ["PROGRAM"]).read_bytes()
    assert program.count(XGETBV) == 1, "the program no longer asks the processor in one place"
    copy = Path(name).resolve()
    copy.write_bytes(program.replace(XGETBV, bytes([0xB0, answer, 0x90])))
    copy.chmod(0o755)
    return copy


# Returns the processor time that it took. A thousand iterations should take seconds, so this allows
# ten for each.
def train(program, save, iterations):
    before = os.times().children_user
    command = [program, "train", save, "-n", str(iterations), "-t", "1"]
    subprocess.run(command, check=True, timeout=30, stdout=subprocess.DEVNULL)
    return os.times().children_user - before


programs = {
    "own": os.environ["PROGRAM"],
    "no-avx512": imitation("no-avx512", NO_AVX512),
    "no-avx": imitation("no-avx", NO_AVX),
}

# Each kind trains the same player in good time, and so does a save that's passed among them.
seconds = {}
for turn, (kind, program) in enumerate(programs.items(), 1):
    seconds[kind] = train(program, f"{kind}.save", 3000)
    train(program, "passed.save", 1000 * turn)

for name in [*programs, "passed"]:
    assert Path(f"{name}.save").read_bytes() == Path("own.save").read_bytes(), f"{name} differs"

# Those that can use the fast version aren't held back to the oldest one's speed.
cpu_info = Path("/proc/cpuinfo")
if cpu_info.exists() and {"avx2", "fma"} <= set(cpu_info.read_text().split()):
    assert 2 * max(seconds["own"], seconds["no-avx512"]) < seconds["no-avx"], seconds
