"""Writes the files that the built program, $PROGRAM, reads, runs it, and picks its report apart."""
import os
import resource
import subprocess
from dataclasses import dataclass


def write_csv(path, header, rows):
    """`header` is a line of text, and each row is a sequence of cells. An empty one is left blank."""
    with open(path, "w") as file:
        file.write(header + "\n")
        file.writelines(",".join(map(str, row)) + "\n" for row in rows)


@dataclass
class Run:
    sections: dict  # The text under each of the report's titles.
    log: str
    seconds: float  # Processor time, which a busy machine changes little.

    def rows(self, title):
        """Returns the rows of a table, less its header, each as a list of words."""
        return [line.split() for line in self.sections[title].splitlines()[1:]]

    def heights(self):
        """Returns each mark with its height and its error, which no division should change."""
        return [row[:3] for row in self.rows("Heights")]

    def rejections(self):
        """Returns each rejected line, with the lines that are its suspects."""
        return [(int(row[0]), expanded(row[6:])) for row in self.rows("Rejected")]


def expanded(words):
    """Returns each line in a list such as `5-7, 9`."""
    ranges = [word.strip(",").split("-") for word in words if word != "-"]
    return [line for ends in ranges for line in range(int(ends[0]), int(ends[-1]) + 1)]


def run(options, timeout=None):
    """Adjusts observations.csv and benchmarks.csv, which has to succeed."""
    command = [os.environ["PROGRAM"], "observations.csv", "benchmarks.csv"] + options
    before = resource.getrusage(resource.RUSAGE_CHILDREN).ru_utime
    done = subprocess.run(command, capture_output=True, text=True, check=True, timeout=timeout)
    seconds = resource.getrusage(resource.RUSAGE_CHILDREN).ru_utime - before

    sections = [each.split("\n", 1) for each in done.stdout.split("\n\n")]
    rejected = ["Rejected"] if "--reject" in options or "--reject-lines" in options else []
    titles = [title for title, _ in sections]
    assert titles == ["Summary", "Blocks", *rejected, "Heights", "Residuals"], titles
    return Run(dict(sections), done.stderr, seconds)
