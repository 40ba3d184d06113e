"""Runs the built program, for the scripts in test/."""
import os
import subprocess


def run(before, after, *options, keep_output=True):
    """Compares two profiles, each given as its lines, and returns what the program prints."""
    for name, lines in (("before", before), ("after", after)):
        with open(name, "w", encoding="utf-8") as file:
            file.writelines(f"{line}\n" for line in lines)
    command = [os.environ["PROGRAM"], "before", "after", *map(str, options)]
    output = subprocess.PIPE if keep_output else subprocess.DEVNULL
    return subprocess.run(command, stdout=output, encoding="utf-8", check=True).stdout
