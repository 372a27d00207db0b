#!/usr/bin/env python3
"""Types into the built program, $PROGRAM, on a pseudo-terminal, and checks what it saves."""
import fcntl
import os
import pty
import signal
import struct
import subprocess
import termios

CTRL_D = "\x04"
CTRL_Q = "\x11"
CTRL_S = "\x13"
F2 = "\x1bOQ"
PAGE_DOWN = "\x1b[6~"


class Editor:
    def __init__(self, *arguments):
        self.keyboard, terminal = pty.openpty()
        fcntl.ioctl(terminal, termios.TIOCSWINSZ, struct.pack("4H", 24, 80, 0, 0))
        command = [os.environ["PROGRAM"], "--limits", "limits.txt", *arguments]
        self.program = subprocess.Popen(command, stdin=terminal, stdout=terminal)
        os.close(terminal)
        self.wait_for("quit")

    def press(self, keys):
        os.write(self.keyboard, keys.encode())

    def wait_for(self, text):
        output = b""
        while text.encode() not in output:
            output += os.read(self.keyboard, 4096)

    def quit(self, keys=CTRL_Q):
        self.press(keys)
        try:
            while os.read(self.keyboard, 4096):
                pass
        except OSError:
            pass  # On Linux, this is how a read says that the program has closed the terminal.
        assert self.program.wait() == 0


signal.alarm(50)  # Ends the test if something that it waits for is never drawn.
with open("limits.txt", "w") as file:
    file.write("visibility 1500 m\n")

editor = Editor("leap.taf", "--month", "2028-02")
editor.press("egll 291700z 2918/0124 24010kt 0800 nsc")
editor.wait_for("Crosses")
editor.press(CTRL_S)
editor.wait_for("Saved")
editor.quit()
with open("leap.taf") as file:
    saved = file.read()
assert saved.startswith("EGLL 291700Z 2918/0124 24010KT 0800 NSC\n"), saved
assert "Tue 29 Feb 18:00 to Thu 2 Mar 00:00 (30 hours): visibility 800 m" in saved, saved

# A terminal can take Ctrl-D for the end of its input, but here it has to reach the question.
editor = Editor("leap.taf")
editor.press(" RA" + CTRL_Q + "BKN008")
editor.wait_for("discard")
editor.quit(CTRL_D)
with open("leap.taf") as file:
    assert file.read() == saved

# The desk renames a new file over its old one. Then a pipe takes its place, and nobody writes to it.
editor = Editor("leap.taf")
with open("new.txt", "w") as file:
    file.write("visibility 600 m\n")
os.rename("limits.txt", "old.txt")
os.rename("new.txt", "limits.txt")
editor.press(CTRL_S)
editor.wait_for("Saved")
with open("leap.taf") as file:
    assert file.read().endswith("Within limits for the whole validity.\n")
os.remove("limits.txt")
os.mkfifo("limits.txt")
editor.press("=")
editor.wait_for("not saved")
editor.press(CTRL_S)
editor.wait_for("Saved")
editor.quit()
with open("leap.taf") as file:
    saved = file.read()
assert "=" in saved and "can't read the limits" in saved and "Within limits" not in saved, saved
os.rename("old.txt", "limits.txt")

# Far more than any real forecast: a change for each minute of the longest validity.
lines = ["TAF EGLL 311700Z 3118/0124 24010KT CAVOK"]
for minute in range(18 * 60 + 1, 48 * 60):
    time = f"{[31, 1][minute // 1440]:02}{minute // 60 % 24:02}{minute % 60:02}"
    lines.append(f"FM{time} 24010KT {['9999', '0800'][minute % 2]} BR BKN010")
with open("large.taf", "w") as file:
    file.write("\n".join(lines))

editor = Editor("large.taf", "--month", "2027-01")
editor.press("=" + CTRL_S)
editor.wait_for("Saved")
editor.quit()
with open("large.taf") as file:
    assert file.read().count("(1 minute): visibility 800 m") == 900

# That forecast again, with a worse figure from each less certain cause for the whole validity.
causes = ["BECMG", "TEMPO", "PROB40", "PROB40 TEMPO", "PROB30", "PROB30 TEMPO"]
with open("causes.taf", "w") as file:
    changes = [f"{cause} 3118/0124 0{7 - rank}00" for rank, cause in enumerate(causes)]
    file.write("\n".join(lines + changes))

editor = Editor("causes.taf", "--month", "2027-01")
editor.press("=" + CTRL_S)
editor.wait_for("Saved")
editor.quit()
with open("causes.taf") as file:
    saved = file.read()
assert saved.count("(1 minute): visibility 800 m, below 1500 m (prevailing)") == 900
assert saved.count("(30 hours): visibility") == len(causes)

# As many changes again, of which every two overlap. The messages mustn't name every pair.
with open("overlaps.taf", "w") as file:
    file.write("\n".join(lines[:1] + ["TEMPO 0102/0106 0800"] * 1800))

editor = Editor("overlaps.taf", "--month", "2027-01")
editor.press("=" + CTRL_S)
editor.wait_for("Saved")
editor.quit()
with open("overlaps.taf") as file:
    saved = file.read()
assert saved.count("Mistake: TEMPO 0102/0106 overlaps") == 1799
assert "TEMPO 0102/0106 and 1789 more" in saved and len(saved) < 1_000_000

# A remark of 100,000 words, which the reading copies.
with open("remark.taf", "w") as file:
    file.write(lines[0] + " RMK" + "\nNXT FCST BY 010300Z" * 25_000)

editor = Editor("remark.taf", "--month", "2027-01")
editor.press("=" + CTRL_S)
editor.wait_for("Saved")
editor.quit()
with open("remark.taf") as file:
    saved = file.read()
assert saved.count(" NXT FCST BY 010300Z") == 25_000
assert saved.endswith("Within limits for the whole validity.\n")

# Every runway that an airport can have, and as many changes as before, each with its own wind.
with open("limits.txt", "w") as file:
    file.write("crosswind 5 kt\ntailwind 5 kt\navoid TS FZRA +SN\n[EGLL]\n")
    for number in range(1, 37):
        for side in ["", "L", "C", "R"]:
            file.write(f"runway {number:02}{side} {number * 10 - 5:03}\n")
winds = [f"{index % 36 * 10 + 10:03}{100 + index // 36}KT" for index in range(len(lines))]
with open("winds.taf", "w") as file:
    for line, wind in zip(lines, winds):
        file.write(line.replace("24010KT", wind).replace("BR", "TSRA") + "\n")

editor = Editor("winds.taf", "--month", "2027-01")
editor.press("=" + CTRL_S)
editor.wait_for("Saved")
editor.quit()
with open("winds.taf") as file:
    saved = file.read()
assert saved.count("(1 minute): no runway for wind") == 1800
assert saved.count("to be avoided") == 1 and "(29 hours 59 minutes): thunderstorm" in saved

# The short list of that forecast, in which every hour differs from the one before.
editor = Editor("winds.taf")
editor.press(F2)
editor.wait_for("!RWY")
editor.press(PAGE_DOWN * 4)
editor.wait_for("Validity")
editor.quit()

# A validity of a month is a mistake, but has 720 hours. Each has the same 216 groups to avoid.
kinds = ["DZ", "RA", "SN", "SG", "PL", "GR"]
groups = [f"TS{first}{second}{third}" for first in kinds for second in kinds for third in kinds]
with open("month.taf", "w") as file:
    file.write(f"TAF EGLL 161700Z 0100/3100 24010KT 9999 {' '.join(groups)} NSC")

editor = Editor("month.taf", "--month", "2027-01")
editor.press(F2)
editor.wait_for("Validity")
editor.quit()
