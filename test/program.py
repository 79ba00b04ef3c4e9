"""Runs the built program."""
import os
import subprocess

COLORWAYS = ["market", "kola", "lagoon", "hibiscus", "harmattan"]


def run(arguments):
    """Returns what the program prints. It has to exit with 0."""
    return subprocess.check_output([os.environ["PROGRAM"], *arguments.split()]).decode()
