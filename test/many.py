#!/usr/bin/env python3
"""Starts 5,000 presets that were all renamed, which should cost no more than importing them."""
import os
import pathlib
import resource
import subprocess
import zlib

COUNT = 5000


def companion(number):
    file = b"PAT1" + bytes([number % 128, number // 128] + [0] * 14) + b"\xff\xff\x00" * 4
    return file + zlib.crc32(file).to_bytes(4, "big")


def startup(bank):
    """Returns the report, and the processor time that it took, which varies less than the disk's."""
    before = resource.getrusage(resource.RUSAGE_CHILDREN)
    report = subprocess.check_output([os.environ["PROGRAM"], bank, "startup"], text=True)
    after = resource.getrusage(resource.RUSAGE_CHILDREN)
    return report.splitlines(), after.ru_utime + after.ru_stime - before.ru_utime - before.ru_stime


bank = pathlib.Path("bank")
bank.mkdir()
for number in range(COUNT):
    (bank / f"p{number:04}.pat").write_bytes(companion(number))

report, importing = startup(bank)
assert report == [f"p{number:04}: made under the old firmware" for number in range(COUNT)]

for number in range(COUNT):
    (bank / f"p{number:04}.pat").rename(bank / f"q{number:04}.pat")

report, renaming = startup(bank)
assert report == [f"q{n:04}: renamed from p{n:04} under the old firmware" for n in range(COUNT)]
assert len(os.listdir(bank)) == 2 * COUNT
assert renaming < 2 * importing + 1, (renaming, importing)

# A delete takes in every new name first, warns of its own, and then removes just the one preset.
for number in range(COUNT):
    (bank / f"q{number:04}.pat").rename(bank / f"r{number:04}.pat")

delete = [os.environ["PROGRAM"], bank, "delete", "r0000"]
warned = subprocess.run(delete, capture_output=True)
assert (warned.returncode, warned.stdout) == (1, b"") and b"q0000" in warned.stderr
assert subprocess.check_output(delete) == b"r0000: deleted\n"
assert startup(bank)[0] == [f"r{number:04}: in step" for number in range(1, COUNT)]
