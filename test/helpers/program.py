"""Runs the built program, and knows which puzzles it can be asked for."""
import os
import subprocess
from typing import NamedTuple

MOTIFS = ["heart", "house", "tree", "star", "tulip", "boat"]
MOTIF_COUNTS = [4, 5, 6]

# For each count of patches, the upright quilt's columns and rows.
SHAPES = {9: (3, 3), 10: (2, 5), 12: (3, 4), 14: (2, 7), 15: (3, 5), 16: (4, 4)}


class Recipe(NamedTuple):
    count: int
    motifs: int
    seed: int

    def options(self):
        return f"-p {self.count} -m {self.motifs} -s {self.seed}"

    def counts(self, change=None):
        return f"{self.count} patches, {self.motifs} motifs" + (f", {change}" if change else "")

    def label(self, change=None):
        return f"no. {self.seed} ({self.counts(change)})"


def recipes(count, motifs, seeds):
    """Returns a recipe for each seed, or just one that's known to be quick if such puzzles are slow to make."""
    is_slow = count > 12 and motifs == 4
    return [Recipe(count, motifs, seed) for seed in ([3] if is_slow else seeds)]


def _run(options, exit_code):
    done = subprocess.run([os.environ["PROGRAM"], *options.split()], capture_output=True)
    assert done.returncode == exit_code, f"{options} exited with {done.returncode}: {done.stderr.decode()}"
    return done.stdout.decode(), done.stderr.decode()


def run(options):
    """Returns the output for options that have to be accepted."""
    output, _ = _run(options, exit_code=0)
    return output


def refusal(options):
    """Returns the message for options that have to be refused."""
    output, message = _run(options, exit_code=2)
    assert output == "", "a refusal has output"
    return message
