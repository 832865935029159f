#!/usr/bin/env python3
# Runs the built program, $PROGRAM, with a real terminal or pipe for its input, for what the simulated
# machine can't show, such as a second reader.
import contextlib
import os
import pathlib
import signal
import subprocess
import time
import tty

PROGRAM = os.environ["PROGRAM"]
JOBS = pathlib.Path(__file__).resolve().parent.parent / "jobs"
out, err = pathlib.Path("out"), pathlib.Path("err")

team_shirts = (JOBS / "team-shirts.job").read_text()
pathlib.Path("endless.job").write_text(team_shirts.replace("size M 5", "size M 1000000000"))


@contextlib.contextmanager
def running(command, **streams):
    process = subprocess.Popen(command, **streams)
    try:
        yield process
    finally:
        process.kill()
        process.wait()


def press(keys, *arguments):
    return running([PROGRAM, "run", *arguments], stdin=keys, stdout=out.open("w"), stderr=err.open("w"))


def await_that(is_so, complaint):
    deadline = time.monotonic() + 20
    while not is_so():
        assert time.monotonic() < deadline, complaint
        time.sleep(0.002)


def await_rows(count, complaint):
    wanted = out.read_text().count("\n") + count
    await_that(lambda: out.read_text().count("\n") >= wanted, complaint)


def expect_stop_at(stop_signal, process):
    process.send_signal(stop_signal)
    assert process.wait(30) == 1 and "stopping" in err.read_text(), err.read_text()[-500:]
    assert "No shirts were lost." in out.read_text(), out.read_text()[-500:]


# These return the end to read from, and the end to type into.
def terminal():
    typing, keys = os.openpty()
    return keys, typing


def pager_terminal():
    keys, typing = terminal()
    tty.setcbreak(keys)
    return keys, typing


# Another reader, such as a pager, may take a key that the press has just been told of.
def test_shared_keys(keys, typing, stop_signal):
    with running(["cat"], stdin=keys, stdout=subprocess.DEVNULL):
        with press(keys, "endless.job", "--speed", "10000", "--watch") as process:
            for count in range(300):
                os.write(typing, b"j")
                await_rows(2, f"the press froze at key {count + 1}")
            expect_stop_at(stop_signal, process)


def test_ctrl_d():
    keys, typing = terminal()
    with press(keys, "endless.job", "--speed", "10000", "--watch") as process:
        os.write(typing, b"\x04")
        await_that(lambda: "aren't heard" in err.read_text(), "Ctrl-D got no warning")
        os.write(typing, b"pause\n\x04")
        await_rows(20, "the press didn't run on after Ctrl-D")
        assert err.read_text().count("\n") == 1, err.read_text()
        expect_stop_at(signal.SIGINT, process)


test_shared_keys(*pager_terminal(), signal.SIGINT)
test_shared_keys(*os.pipe(), signal.SIGTERM)
test_ctrl_d()
