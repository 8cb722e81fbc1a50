#!/usr/bin/env python3
"""Kills the built program at a save's writes, syncs and renames, on a real disk."""
import itertools
import os
import pathlib
import shutil
import subprocess
import sys

PROGRAM = os.environ["PROGRAM"]


def presets(*arguments, sound=""):
    return subprocess.check_output([PROGRAM, *arguments], input=sound, text=True).splitlines()


def cutoffs(bank):
    """Returns the cutoff that the new firmware loads, and the one that the old firmware loads."""
    lines = presets(bank, "load", "pad") + presets(bank, "old", "load", "pad")
    return tuple(line.split(" ", 1)[1] for line in lines if line.startswith("cutoff "))


def is_killed(call, count, *arguments, sound=""):
    strace = ["strace", "-f", "-o", os.devnull, "-e", f"inject={call}:signal=KILL:when={count}"]
    code = subprocess.run([*strace, PROGRAM, *arguments], input=sound, text=True).returncode
    assert code in (0, -9), code
    return code != 0


if not shutil.which("strace") or subprocess.call(["strace", "-o", os.devnull, "true"]) != 0:
    with open(os.environ["SKIP_FILE"], "w") as reason:
        reason.write("strace can't run here")
    sys.exit()

BEFORE, STALE, AFTER = ("9001 slew=4", "70"), ("2001 slew=4", "70"), ("2001 slew=4", "15")
CALLS = ["pwrite64", "fsync", "/^rename"]
seen = set()
for call in CALLS:
    for count in itertools.count(1):
        presets("bank", "save", "pad", sound="cutoff 9001 slew=4")
        was_killed = is_killed(call, count, "bank", "change", "pad", "cutoff 2001")
        left = cutoffs("bank")
        if was_killed:
            seen.add(left)

        # A copy has other inodes and times, and has to be judged the same.
        shutil.copytree("bank", "copy", copy_function=shutil.copyfile)
        presets("copy", "old", "change", "pad", "noise 10")
        for bank, noise in [("bank", "noise 0"), ("copy", "noise 1290")]:
            report = presets(bank, "startup")
            assert any("edited" in line for line in report) == (bank == "copy"), report
            assert cutoffs(bank) == (BEFORE if left == BEFORE else AFTER), (call, count)
            assert noise in presets(bank, "load", "pad")
            assert sorted(os.listdir(bank)) == ["pad.pat", "pad.preset"], os.listdir(bank)
            shutil.rmtree(bank)

        if not was_killed:
            break

assert seen == {BEFORE, STALE, AFTER}, seen

# Each command is the first to meet an edit, and keeps the sound from before it just once.
for command in [["startup"], ["save", "pad"], ["change", "pad", "drive 1"], ["dismiss", "pad"]]:
    for call in CALLS:
        for count in itertools.count(1):
            presets("bank", "save", "pad", sound="cutoff 9001 slew=4")
            replaced = presets("bank", "load", "pad")
            presets("bank", "old", "change", "pad", "cutoff 3")
            was_killed = is_killed(call, count, "bank", *command, sound="noise 5")
            assert presets("bank", "earlier", "pad") == replaced, (command, call, count)

            presets("bank", "startup")
            assert presets("bank", "earlier", "pad") == replaced, (command, call, count)
            second = subprocess.run([PROGRAM, "bank", "earlier", "pad", "2"], capture_output=True)
            assert second.stderr == b"presets: pad has 1 earlier sound\n", (command, call, count)
            shutil.rmtree("bank")
            if not was_killed:
                break

# A first save meets a damaged companion, and then the old firmware makes a patch of that name.
SOUND, ROUTE = "cutoff 9001 slew=40", "route 1 lfo pitch 301 via=wheel"
bank = pathlib.Path("bank")
seen = set()
for call in CALLS:
    for count in itertools.count(1):
        bank.mkdir()
        (bank / "pad.pat").write_bytes(b"torn")
        was_killed = is_killed(call, count, "bank", "save", "pad", sound=f"{SOUND}\n{ROUTE}")
        [holder] = [file.name for file in bank.iterdir() if file.read_bytes() == b"torn"]
        is_saved = (bank / "pad.preset").exists()
        seen.add((holder, is_saved, (bank / "pad.pat").exists()))

        presets("bank", "old", "change", "pad", "noise 10")
        presets("bank", "startup")
        loaded = [line for line in presets("bank", "load", "pad") if not line.endswith(" 0")]
        assert loaded == ["noise 1290"] + ([SOUND, ROUTE] if is_saved else []), (call, count)
        shutil.rmtree(bank)
        if not was_killed:
            break

assert seen == {
    ("pad.pat", False, True),
    ("pad.damaged-1", False, False),
    ("pad.damaged-1", True, False),
    ("pad.damaged-1", True, True),
}, seen


def holdings(name):
    """Returns how `load` and `earlier` end for a name."""
    commands = [[PROGRAM, "bank", verb, name] for verb in ["load", "earlier"]]
    runs = [subprocess.run(command, capture_output=True) for command in commands]
    return [(run.returncode, run.stdout) for run in runs]


# A preset with an earlier sound and a listed route is copied and renamed, perhaps while it's stale.
for is_stale, command in itertools.product([False, True], [["startup"], ["save", "bass"]]):
    for call in [*CALLS, "/^unlink"]:
        for count in itertools.count(1):
            presets("bank", "save", "pad", sound=f"{SOUND}\n{ROUTE}")
            presets("bank", "old", "change", "pad", "route 1 lfo shape 2")
            stale = (bank / "pad.pat").read_bytes()
            presets("bank", "change", "pad", "cutoff 2001")
            presets("bank", "old", "copy", "pad", "x")
            if is_stale:
                (bank / "pad.pat").rename(bank / "pad.pending-b")
                (bank / "pad.pat").write_bytes(stale)

            had = holdings("pad")
            presets("bank", "old", "rename", "pad", "warm")
            presets("bank", "old", "copy", "warm", "z")
            before = {name: holdings(name) for name in ["pad", "warm", "x", "z"]}
            assert before["warm"] == had and before["pad"] == [(1, b"")] * 2
            was_killed = is_killed(call, count, "bank", *command, sound="noise 5")
            assert {name: holdings(name) for name in before} == before, (command, call, count)

            presets("bank", "startup")
            assert {name: holdings(name) for name in before} == before, (command, call, count)
            assert not list(bank.glob("pad.*")), (command, call, count)
            shutil.rmtree(bank)
            if not was_killed:
                break

# A preset with an earlier sound, a listed route and a copy is deleted, perhaps stale or edited.
INTERRUPTED = "a save was interrupted, and the newer sound stands"
for is_stale, is_edited in itertools.product([False, True], repeat=2):
    seen = set()
    for call in [*CALLS, "/^unlink"]:
        for count in itertools.count(1):
            presets("bank", "save", "pad", sound=f"{SOUND}\n{ROUTE}")
            presets("bank", "old", "change", "pad", "route 1 lfo shape 2")
            stale = (bank / "pad.pat").read_bytes()
            presets("bank", "change", "pad", "cutoff 2001")
            presets("bank", "old", "copy", "pad", "x")
            if is_stale:
                (bank / "pad.pat").rename(bank / "pad.pending-b")
                (bank / "pad.pat").write_bytes(stale)
            if is_edited:
                presets("bank", "old", "change", "pad", "noise 10")

            had, copy = holdings("pad"), holdings("x")
            was_killed = is_killed(call, count, "bank", "delete", "pad")
            seen.add(((bank / "pad.pat").exists(), (bank / "pad.preset").exists()))
            if (bank / "pad.preset").exists():
                assert was_killed and (holdings("pad"), holdings("x")) == (had, copy), (call, count)
                assert presets("bank", "delete", "pad") == ["pad: deleted"]

            # The kill may have come while the copy was being taken in.
            verdict = INTERRUPTED if (bank / "x.pending-a").exists() else "in step"
            assert presets("bank", "startup") == [f"x: {verdict}"], (call, count)
            assert sorted(os.listdir(bank)) == ["x.pat", "x.preset"], (call, count)
            assert holdings("x") == copy, (call, count)
            shutil.rmtree(bank)
            if not was_killed:
                break

    assert seen == {(True, True), (False, True), (False, False)}, seen
