"""Runs the built program, $PROGRAM, on a pseudo-terminal."""
import fcntl
import os
import pty
import select
import struct
import subprocess
import termios

END = "\x1b[F"
ENTER = "\r"


class Terminal:
    def __init__(self, *arguments):
        self.keyboard, screen = pty.openpty()
        fcntl.ioctl(screen, termios.TIOCSWINSZ, struct.pack("4H", 24, 80, 0, 0))
        self.program = subprocess.Popen(
            [os.environ["PROGRAM"], *arguments], stdin=screen, stdout=screen, stderr=screen
        )
        os.close(screen)

    def read(self):
        if not select.select([self.keyboard], [], [], 60)[0]:
            self.program.kill()
            raise TimeoutError("the program has stopped drawing")
        try:
            return os.read(self.keyboard, 65536)
        except OSError:
            return b""  # On Linux, this is how a read says that the terminal was closed.

    def wait_for(self, text):
        output = b""
        while text.encode() not in output:
            more = self.read()
            assert more, f"it ended without showing {text}: {output}"
            output += more

    def finish(self, keys):
        """Types keys that end with a quit, and checks that the program ends cleanly."""
        os.write(self.keyboard, keys.encode())
        while self.read():
            pass
        assert self.program.wait() == 0
