#!/usr/bin/env python3
# Runs the built program, $PROGRAM, with a real terminal or pipe for its input, for what the simulated
# machine can't show, such as a second reader.
import contextlib
import os
import pathlib
import pty
import signal
import subprocess
import time
import tty

PROGRAM = os.environ["PROGRAM"]
JOBS = pathlib.Path(__file__).resolve().parent.parent / "jobs"
out, err = pathlib.Path("out"), pathlib.Path("err")

team_shirts = (JOBS / "team-shirts.job").read_text()
pathlib.Path("endless.job").write_text(team_shirts.replace("size M 5", "size M 1000000000"))


@contextlib.contextmanager
def running(command, **streams):
    process = subprocess.Popen(command, **streams)
    try:
        yield process
    finally:
        process.kill()
        process.wait()


def press(keys, *arguments):
    return running([PROGRAM, "run", *arguments], stdin=keys, stdout=out.open("w"), stderr=err.open("w"))


def await_that(is_so, complaint):
    deadline = time.monotonic() + 20
    while not is_so():
        assert time.monotonic() < deadline, complaint
        time.sleep(0.002)


def await_rows(count, complaint):
    wanted = out.read_text().count("\n") + count
    await_that(lambda: out.read_text().count("\n") >= wanted, complaint)


def expect_stop_at(stop_signal, process):
    process.send_signal(stop_signal)
    assert process.wait(30) == 1 and "stopping" in err.read_text(), err.read_text()[-500:]
    assert "No shirts were lost." in out.read_text(), out.read_text()[-500:]


# These return the end to read from, and the end to type into.
def terminal():
    typing, keys = os.openpty()
    return keys, typing


def pager_terminal():
    keys, typing = terminal()
    tty.setcbreak(keys)
    return keys, typing


# Another reader, such as a pager, may take a key that the press has just been told of.
def test_shared_keys(keys, typing, stop_signal):
    with running(["cat"], stdin=keys, stdout=subprocess.DEVNULL):
        with press(keys, "endless.job", "--speed", "10000", "--watch") as process:
            for count in range(300):
                os.write(typing, b"j")
                await_rows(2, f"the press froze at key {count + 1}")
            expect_stop_at(stop_signal, process)


def test_ctrl_d():
    keys, typing = terminal()
    with press(keys, "endless.job", "--speed", "10000", "--watch") as process:
        os.write(typing, b"\x04")
        await_that(lambda: "aren't heard" in err.read_text(), "Ctrl-D got no warning")
        os.write(typing, b"pause\n\x04")
        await_rows(20, "the press didn't run on after Ctrl-D")
        assert err.read_text().count("\n") == 1, err.read_text()
        expect_stop_at(signal.SIGINT, process)


# As many lines as README.md allows are waiting at the start, and the last is a halt.
def test_waiting_lines(keys):
    with press(keys, "endless.job") as process:
        assert process.wait(30) == 3 and "No shirts were lost." in out.read_text(), out.read_text()
        assert err.read_text().count("size M is now") == 400, err.read_text()[-500:]


def waiting_in(keys, typing):
    os.write(typing, b"size M 9\n" * 400 + b"\n" * 1599 + b"halt\n")
    return keys


def file():
    return os.open("lines", os.O_RDONLY | os.O_CREAT), os.open("lines", os.O_WRONLY)


def test_endless_input(*command):
    with running(command, stdout=subprocess.PIPE) as source:
        with press(source.stdout, "endless.job", "--speed", "1000", "--watch") as process:
            await_rows(10, f"the press didn't run with its input from {command}")
            expect_stop_at(signal.SIGTERM, process)


def test_half_a_line(keys, typing):
    os.write(typing, b"halt")
    with press(keys, "endless.job", "--speed", "1000", "--watch") as process:
        await_rows(10, "half a line kept the press from running")
        expect_stop_at(signal.SIGINT, process)


# The system never announces this pipe's end, since its writer left before the press opened it.
def test_named_pipe_that_has_ended():
    os.mkfifo("fifo")
    keys = os.open("fifo", os.O_RDONLY | os.O_NONBLOCK)
    pathlib.Path("fifo").write_text("pause\n")
    os.set_blocking(keys, True)
    with press(keys, "endless.job") as process:
        assert process.wait(30) == 3 and "nobody can resume" in err.read_text(), err.read_text()


# A job in the background would be suspended if it so much as tried to read its terminal.
def test_background():
    child, _screen = pty.fork()
    if child == 0:
        job = JOBS / "team-shirts.job"
        os.execvp("bash", ["bash", "-mc", '"$0" run "$1" --speed 1000 > out & wait $!', PROGRAM, job])
    assert os.waitpid(child, 0)[1] == 0 and "Order filled" in out.read_text()


test_shared_keys(*pager_terminal(), signal.SIGINT)
test_shared_keys(*os.pipe(), signal.SIGTERM)
test_ctrl_d()
test_waiting_lines(waiting_in(*file()))
test_waiting_lines(waiting_in(*os.pipe()))
test_waiting_lines(waiting_in(*terminal()))
test_endless_input("yes")
test_endless_input("yes", "size M 1000000000")
test_endless_input("cat", "/dev/zero")
test_half_a_line(*os.pipe())
test_half_a_line(*terminal())
test_named_pipe_that_has_ended()
test_background()
