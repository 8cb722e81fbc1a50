#!/usr/bin/env python3
"""Kills the built program at each write, sync and rename, on a real disk.

It does so in a save, in each command that meets an edit, in a first save over a damaged companion,
while new names are taken in, and in a delete. The last two are killed at each removal as well.
"""
import itertools
import os
import pathlib
import shutil
import subprocess

PROGRAM = os.environ["PROGRAM"]
BANK = pathlib.Path("bank")
SAVING_CALLS = ["pwrite64", "fsync", "/^rename"]
ALL_CALLS = [*SAVING_CALLS, "/^unlink"]
CUTOFF, ROUTE = "cutoff 9001 slew=40", "route 1 lfo pitch 301 via=wheel"


def presets(*arguments, bank=BANK, sound=""):
    """Runs a command that has to succeed, and returns its lines."""
    return subprocess.check_output([PROGRAM, bank, *arguments], input=sound, text=True).splitlines()


def attempt(*arguments):
    """Runs a command that may fail."""
    return subprocess.run([PROGRAM, BANK, *arguments], capture_output=True)


def cutoffs(bank):
    """Returns the cutoff that the new firmware loads, and the one that the old firmware loads."""
    lines = presets("load", "pad", bank=bank) + presets("old", "load", "pad", bank=bank)
    return tuple(line.split(" ", 1)[1] for line in lines if line.startswith("cutoff "))


def holdings(name):
    """Returns how `load` and `earlier` end for a name."""
    runs = [attempt(verb, name) for verb in ["load", "earlier"]]
    return [(run.returncode, run.stdout) for run in runs]


def kill_at_each(calls, set_up, command, sound=""):
    """Kills a command at the first call of each kind, then at the second, until it runs to its end.

    Each run has a new bank, which `set_up` makes. After each, this yields what `set_up` returned,
    whether the command was killed, and a description of the run for a check that fails.
    """
    for call in calls:
        for count in itertools.count(1):
            before = set_up()
            kill = f"inject={call}:signal=KILL:when={count}"
            traced = ["strace", "-f", "-o", os.devnull, "-e", kill, PROGRAM, BANK, *command]
            code = subprocess.run(traced, input=sound, text=True).returncode
            assert code in (0, -9), code

            yield before, code != 0, (command, call, count)
            shutil.rmtree(BANK)
            if code == 0:
                break


def save_pad():
    presets("save", "pad", sound="cutoff 9001 slew=4")


def make_pad_with_a_past(is_stale):
    """Gives `pad` an earlier sound, a listed route, a copy `x` and perhaps a stale companion."""
    presets("save", "pad", sound=f"{CUTOFF}\n{ROUTE}")
    presets("old", "change", "pad", "route 1 lfo shape 2")
    stale = (BANK / "pad.pat").read_bytes()
    presets("change", "pad", "cutoff 2001")
    presets("old", "copy", "pad", "x")
    if is_stale:
        (BANK / "pad.pat").rename(BANK / "pad.pending-b")
        (BANK / "pad.pat").write_bytes(stale)


def check_save():
    """Both firmwares load a whole preset, and startup tells the crash from an edit."""
    unchanged, stale, saved = ("9001 slew=4", "70"), ("2001 slew=4", "70"), ("2001 slew=4", "15")
    seen = set()
    change = ["change", "pad", "cutoff 2001"]
    for _, was_killed, run in kill_at_each(SAVING_CALLS, save_pad, change):
        left = cutoffs(BANK)
        if was_killed:
            seen.add(left)

        # A copy has other inodes and times, and has to be judged the same.
        copy = pathlib.Path("copy")
        shutil.copytree(BANK, copy, copy_function=shutil.copyfile)
        presets("old", "change", "pad", "noise 10", bank=copy)
        for bank, noise in [(BANK, "noise 0"), (copy, "noise 1290")]:
            report = presets("startup", bank=bank)
            assert any("edited" in line for line in report) == (bank == copy), report
            assert cutoffs(bank) == (unchanged if left == unchanged else saved), run
            assert noise in presets("load", "pad", bank=bank), run
            assert sorted(os.listdir(bank)) == ["pad.pat", "pad.preset"], os.listdir(bank)

        shutil.rmtree(copy)

    assert seen == {unchanged, stale, saved}, seen


def check_meeting_an_edit(command):
    """The command is the first to meet an edit, and keeps the sound from before it just once."""

    def set_up():
        save_pad()
        replaced = presets("load", "pad")
        presets("old", "change", "pad", "cutoff 3")
        return replaced

    for replaced, _, run in kill_at_each(SAVING_CALLS, set_up, command, "noise 5"):
        assert presets("earlier", "pad") == replaced, run

        presets("startup")
        assert presets("earlier", "pad") == replaced, run
        assert attempt("earlier", "pad", "2").stderr == b"presets: pad has 1 earlier sound\n", run


def check_first_save_over_damage():
    """A first save meets a damaged companion, and then the old firmware makes that patch."""

    def set_up():
        BANK.mkdir()
        (BANK / "pad.pat").write_bytes(b"torn")

    seen = set()
    for _, _, run in kill_at_each(SAVING_CALLS, set_up, ["save", "pad"], f"{CUTOFF}\n{ROUTE}"):
        [holder] = [file.name for file in BANK.iterdir() if file.read_bytes() == b"torn"]
        is_saved = (BANK / "pad.preset").exists()
        seen.add((holder, is_saved, (BANK / "pad.pat").exists()))

        presets("old", "change", "pad", "noise 10")
        presets("startup")
        loaded = [line for line in presets("load", "pad") if not line.endswith(" 0")]
        assert loaded == ["noise 1290"] + ([CUTOFF, ROUTE] if is_saved else []), run

    assert seen == {
        ("pad.pat", False, True),
        ("pad.damaged-1", False, False),
        ("pad.damaged-1", True, False),
        ("pad.damaged-1", True, True),
    }, seen


def check_new_names(is_stale, command):
    """The command takes in a rename and two copies, and every name loads what it did."""

    def all_holdings():
        return {name: holdings(name) for name in ["pad", "warm", "x", "z"]}

    def set_up():
        make_pad_with_a_past(is_stale)
        had = holdings("pad")
        presets("old", "rename", "pad", "warm")
        presets("old", "copy", "warm", "z")
        before = all_holdings()
        assert before["warm"] == had and before["pad"] == [(1, b"")] * 2
        return before

    for before, _, run in kill_at_each(ALL_CALLS, set_up, command, "noise 5"):
        assert all_holdings() == before, run

        presets("startup")
        assert all_holdings() == before, run
        assert not list(BANK.glob("pad.*")), run


def check_delete(is_stale, is_edited):
    """The preset has all that it had or is gone, and its copy loads the same."""

    def set_up():
        make_pad_with_a_past(is_stale)
        if is_edited:
            presets("old", "change", "pad", "noise 10")
        return holdings("pad"), holdings("x")

    interrupted = "a save was interrupted, and the newer sound stands"
    seen = set()
    for (had, copy), was_killed, run in kill_at_each(ALL_CALLS, set_up, ["delete", "pad"]):
        seen.add(((BANK / "pad.pat").exists(), (BANK / "pad.preset").exists()))
        if (BANK / "pad.preset").exists():
            assert was_killed and (holdings("pad"), holdings("x")) == (had, copy), run
            assert presets("delete", "pad") == ["pad: deleted"], run

        # The kill may have come while the copy was being taken in.
        verdict = interrupted if (BANK / "x.pending-a").exists() else "in step"
        assert presets("startup") == [f"x: {verdict}"], run
        assert sorted(os.listdir(BANK)) == ["x.pat", "x.preset"], run
        assert holdings("x") == copy, run

    assert seen == {(True, True), (False, True), (False, False)}, seen


def main():
    if not shutil.which("strace") or subprocess.call(["strace", "-o", os.devnull, "true"]) != 0:
        with open(os.environ["SKIP_FILE"], "w") as reason:
            reason.write("strace can't run here")
        return

    check_save()
    for command in [["startup"], ["save", "pad"], ["change", "pad", "drive 1"], ["dismiss", "pad"]]:
        check_meeting_an_edit(command)

    check_first_save_over_damage()
    for is_stale, command in itertools.product([False, True], [["startup"], ["save", "bass"]]):
        check_new_names(is_stale, command)

    for is_stale, is_edited in itertools.product([False, True], repeat=2):
        check_delete(is_stale, is_edited)


main()
