#!/usr/bin/env python3
"""Switches banks while the built program folds edits into 300 presets, on a real disk."""
import os
import pathlib
import shutil
import subprocess

PROGRAM = os.environ["PROGRAM"]
NAMES = [f"p{number:03}" for number in range(300)]


def make_bank(bank, sound):
    subprocess.run([PROGRAM, "seed", "save", bank], input=sound, text=True, check=True)
    subprocess.run([PROGRAM, "seed", "old", "change", bank, "noise 10"], check=True)
    os.mkdir(bank)
    for name in NAMES:
        for kind in ["preset", "pat"]:
            shutil.copyfile(f"seed/{bank}.{kind}", f"{bank}/{name}.{kind}")


def contents(bank):
    return {file.name: file.read_bytes() for file in pathlib.Path(bank).iterdir()}


for is_link in [False, True]:
    make_bank("home", "cutoff 9001 slew=40")
    make_bank("gig", "resonance 3003 slew=7")
    unfolded, gig = contents("home"), contents("gig")
    (os.symlink if is_link else os.rename)("home", "bank")
    first = pathlib.Path("bank/p000.preset")

    running = subprocess.Popen([PROGRAM, "bank", "startup"], stdout=subprocess.PIPE, text=True)
    while running.poll() is None and first.read_bytes() == unfolded[first.name]:
        pass

    if is_link:
        os.symlink("gig", "next")
        os.rename("next", "bank")
    else:
        os.rename("bank", "home")
        os.rename("gig", "bank")

    report = running.communicate()[0]
    assert running.returncode == 0 and report.count("edited") == len(NAMES), is_link
    assert contents("bank") == gig, is_link
    settled = subprocess.check_output([PROGRAM, "home", "startup"], text=True)
    assert settled.splitlines() == [f"{name}: in step" for name in NAMES], is_link
    subprocess.run(["rm", "-r", "-f", "seed", "home", "gig", "bank"], check=True)
