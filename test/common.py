"""What the scripts share. Each runs the built program, $PROGRAM, in a folder of its own."""
import os
import random
import resource
import signal
import subprocess
import time

PROGRAM = os.environ["PROGRAM"]
FILES = ["bills", "old", "new"]


def run(*arguments, max_file_size=None):
    """A write that would pass `max_file_size` is cut short there, and then fails."""

    def limit_file_size():
        signal.signal(signal.SIGXFSZ, signal.SIG_IGN)
        resource.setrlimit(resource.RLIMIT_FSIZE, (max_file_size, max_file_size))

    limit = None if max_file_size is None else limit_file_size
    return subprocess.run([PROGRAM, *arguments], capture_output=True, text=True, preexec_fn=limit)


def status():
    outcome = run("status", "bills")
    assert outcome.returncode == 0, outcome
    return outcome.stdout


def convert_with_kills(batch_bytes, is_far_enough, after_each_run):
    """Repeats `convert` until it succeeds, and returns the number of kills.

    Each run is killed at a random moment soon after `is_far_enough(before, now)`, which is given the
    status from before the run and the latest one.
    """
    command = [PROGRAM, "convert", *FILES, "--batch-bytes", str(batch_bytes)]
    kills = 0
    while True:
        before = status()
        process = subprocess.Popen(command, stdout=subprocess.DEVNULL)
        while process.poll() is None:
            if is_far_enough(before, status()):
                time.sleep(random.random() / 200)
                process.kill()
                process.wait()
        assert process.returncode in (0, -signal.SIGKILL), process.returncode
        after_each_run()
        if process.returncode == 0:
            return kills
        kills += 1
