"""Runs the built program for the scripts, and reads what it saved."""
import json
import os
import pathlib
import resource
import subprocess
import tempfile
from dataclasses import dataclass


@dataclass
class Output:
    folder: pathlib.Path
    summary: str
    processor_seconds: float

    def manifest(self):
        return json.loads((self.folder / "layers.json").read_text())

    def files(self):
        return {path.name: path.read_bytes() for path in self.folder.iterdir()}


def _run(folder, arguments, stdin=None, cores=None):
    settings = {} if cores is None else {"STET_CORES": str(cores)}
    return subprocess.run([os.environ["PROGRAM"], "-o", folder, *arguments], input=stdin,
                          capture_output=True, env={**os.environ, **settings})


def recover(*arguments, folder=None, **how):
    """Expects a run to succeed. Unless it's given a new folder's name, it gets an empty folder."""
    folder = pathlib.Path(folder or tempfile.mkdtemp(dir="."))
    before = resource.getrusage(resource.RUSAGE_CHILDREN).ru_utime
    ended = _run(folder, arguments, **how)
    seconds = resource.getrusage(resource.RUSAGE_CHILDREN).ru_utime - before
    assert ended.returncode == 0, (ended.returncode, ended.stderr)
    return Output(folder, ended.stdout.decode(), seconds)


def refusal(*arguments, **how):
    """Expects a run to exit with 2 and leave no output, and returns its message."""
    ended = _run("never", arguments, **how)
    assert (ended.returncode, ended.stdout) == (2, b"") and not os.path.exists("never"), ended
    return ended.stderr.decode()
