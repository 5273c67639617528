"""Runs the built program, $PROGRAM, for the scripts here. Each starts in an empty folder."""
import os
import subprocess


def start(*arguments):
    """Starts a command, with pipes of bytes for its input and its output."""
    return subprocess.Popen(
        [os.environ["PROGRAM"], *arguments], stdin=subprocess.PIPE, stdout=subprocess.PIPE)


def finish(process, text=""):
    """Gives a command the rest of its input, and returns its output. It has a minute to succeed."""
    try:
        printed, _ = process.communicate(text.encode(), timeout=60)
    finally:
        process.kill()
    assert process.returncode == 0, process.args
    return printed.decode()


def run(*arguments, text=""):
    return finish(start(*arguments), text)


def info(store):
    """Returns what `info` prints, by the label of each line."""
    return dict(row.split(": ") for row in run("info", store).splitlines())
