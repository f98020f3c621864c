"""Runs the built program for the scripts, and finds the files that it saves."""
import os
import subprocess


def run(folder, options):
    """Returns what the program prints. It has to succeed."""
    return subprocess.check_output([os.environ["PROGRAM"], folder, *options.split()], text=True)


def puzzle_path(answer_path):
    return answer_path.with_name(answer_path.name.replace("-answer", ""))
