"""What the scripts share: the built server, and all of the demo's client."""
import os
import signal
import subprocess
import sys
from contextlib import contextmanager

sys.path.insert(0, os.path.join(os.path.dirname(os.path.abspath(__file__)), "..", "demo"))
from client import *

HOST, PORT = "127.0.0.1", int(os.environ["PORT"])
LONG_CALM = 1000  # No gust comes in the first 500 seconds.


def past_tip(out, up=0):
    """A cell along the lowest branch, as in src/plain.tests."""
    return (46 + out, 12 + up, 32)


def command(port=PORT, calm=LONG_CALM, data=None, pack=None):
    """The server's command line. An option that's None is left out."""
    words = [os.environ["PROGRAM"], "--listen", f"{HOST}:{port}"]
    for name, value in [("--calm", calm), ("--data", data), ("--pack", pack)]:
        if value is not None:
            words += [name, str(value)]
    return words


class Server:
    """Runs the server for a `with` block, with the options of `command`. It then has to stop cleanly."""

    def __init__(self, **options):
        self.options = options

    def __enter__(self):
        self.start()
        return self

    def __exit__(self, error, *_):
        try:
            if not error:
                self.stop()
        finally:
            self.kill()

    def start(self, **changed_options):
        self.options.update(changed_options)
        self.process = subprocess.Popen(command(**self.options), stdout=subprocess.PIPE)
        assert self.process.stdout.readline(), "the server didn't start"

    def stop(self):
        self.process.terminate()
        assert self.process.wait(10) == 0, "the server didn't stop cleanly"

    def kill(self):
        self.process.kill()
        self.process.wait()

    def kill_and_start(self, **changed_options):
        self.kill()
        self.start(**changed_options)

    @contextmanager
    def held_up(self):
        self.process.send_signal(signal.SIGSTOP)
        os.waitpid(self.process.pid, os.WUNTRACED)
        try:
            yield
        finally:
            self.process.send_signal(signal.SIGCONT)
