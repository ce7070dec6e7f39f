"""Runs the built program for the scripts."""
import os
import subprocess


def run(*arguments, slips=""):
    """Runs a command that has to print its report. Its warnings have to begin with `slips`, and it
    has to exit with 1 if there are any others, and with 0 if not."""
    done = subprocess.run([os.environ["PROGRAM"], *arguments], capture_output=True,
                          encoding="utf-8")
    assert done.stderr.startswith(slips), done.stderr[:500]
    assert done.returncode == (0 if done.stderr == slips else 1), done.stderr[-500:]
    return done
