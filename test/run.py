#!/usr/bin/env python3
"""Types into the built program, $PROGRAM, on a pseudo-terminal."""
import fcntl
import os
import pty
import signal
import struct
import subprocess
import termios

CTRL_Q = "\x11"


class Editor:
    def __init__(self, *arguments):
        self.keyboard, terminal = pty.openpty()
        fcntl.ioctl(terminal, termios.TIOCSWINSZ, struct.pack("4H", 24, 80, 0, 0))
        command = [os.environ["PROGRAM"], "--limits", "limits.txt", *arguments]
        self.program = subprocess.Popen(command, stdin=terminal, stdout=terminal)
        os.close(terminal)
        self.wait_for("quit")

    def press(self, keys):
        os.write(self.keyboard, keys.encode())

    def wait_for(self, text):
        output = b""
        while text.encode() not in output:
            output += os.read(self.keyboard, 4096)

    def quit(self):
        self.press(CTRL_Q)
        try:
            while os.read(self.keyboard, 4096):
                pass
        except OSError:
            pass  # On Linux, this is how a read says that the program has closed the terminal.
        assert self.program.wait() == 0


signal.alarm(50)  # Ends the test if something that it waits for is never drawn.
with open("limits.txt", "w") as file:
    file.write("visibility 1500 m\n")

editor = Editor("--month", "2028-02")
editor.press("egll 291700z 2918/0124 24010kt 0800 nsc")
editor.wait_for("Crosses")
editor.quit()
