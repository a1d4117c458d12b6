"""Starts the built program, for all of the Python scripts here."""
import os
import subprocess
from dataclasses import dataclass

LAST_SEED = 2**32 - 1


@dataclass(frozen=True, kw_only=True)
class Recipe:
    """The options for one toy. Those that are left out are the usual toy's."""
    seed: int
    discs: int = 4
    rings: int = 4
    spokes: int = 12
    low: int = 1
    high: int = 9
    target: int
    has_windows: bool = True
    has_hint: bool = False

    def options(self):
        """Returns them as a sheet's footer has to write them."""
        names = ["seed", "discs", "rings", "spokes", "low", "high", "target"]
        values = [f"--{name} {getattr(self, name)}" for name in names]
        flags = ["--no-windows"] * (not self.has_windows) + ["--hint"] * self.has_hint
        return " ".join(values + flags)


class GaveUp(Exception):
    """The program found no design, or couldn't fill a stock."""


def run(folder, options):
    """Returns the lines that the program printed, and raises an error unless it succeeded."""
    print(folder, options, flush=True)
    command = [os.environ["PROGRAM"], folder, *options.split()]
    ended = subprocess.run(command, stdout=subprocess.PIPE, text=True)
    if ended.returncode == 1:
        raise GaveUp(options)
    ended.check_returncode()
    return ended.stdout.splitlines()
