"""Starts the built program for the scripts in this folder, always with a time limit."""
import contextlib
import os
import subprocess
import threading
from subprocess import DEVNULL, PIPE

SECONDS = 60  # The limit, unless a script has its own. No run should take more than a few.


@contextlib.contextmanager
def _started(arguments, seconds, **streams):
    with subprocess.Popen([os.environ["PROGRAM"], *arguments], **streams) as process:
        timed_out = threading.Event()

        def stop():
            timed_out.set()
            process.kill()

        # os.wait4 has no timeout, so the limit is kept by a timer.
        timer = threading.Timer(seconds, stop)
        timer.start()
        try:
            yield process
        finally:
            timer.cancel()

    assert not timed_out.is_set(), f"the program took over {seconds} s"


def _run(script, options, seconds, exit_code):
    with _started(options, seconds, stdin=PIPE, stdout=PIPE, stderr=PIPE) as process:
        output, errors = process.communicate(script.encode())
    assert process.returncode == exit_code, f"exit code {process.returncode}: {errors[:200]}"
    return output.decode(), errors.decode()


def transcript(script, options=(), seconds=SECONDS):
    """Returns the output for a script that has to run."""
    output, _ = _run(script, options, seconds, exit_code=0)
    return output


def complaint(script):
    """Returns the error for a script that has a mistake, and so has to print nothing else."""
    output, errors = _run(script, (), SECONDS, exit_code=1)
    assert output == "", output[:200]
    return errors


def peak_memory(script, options=()):
    """Returns the most memory that a script took at once, as `ru_maxrss` gives it."""
    with open("script", "wb") as file:
        file.write(script.encode())

    # The output is dropped, since a child's peak starts from its parent's.
    with _started(["script", *options], SECONDS, stdout=DEVNULL) as process:
        _, status, usage = os.wait4(process.pid, 0)
    assert status == 0, f"wait status {status}, for a script that ends {script[-50:]!r}"
    return usage.ru_maxrss
