#!/usr/bin/env python3
"""Types into the built program, $PROGRAM, on a pseudo-terminal, and checks what it saves."""
import fcntl
import os
import pty
import signal
import struct
import subprocess
import termios

CTRL_D = "\x04"
CTRL_Q = "\x11"
CTRL_S = "\x13"
F2 = "\x1bOQ"
PAGE_DOWN = "\x1b[6~"

OPENING = "TAF EGLL 311700Z 3118/0124 24010KT CAVOK"


class Editor:
    def __init__(self, *arguments):
        self.keyboard, terminal = pty.openpty()
        fcntl.ioctl(terminal, termios.TIOCSWINSZ, struct.pack("4H", 24, 80, 0, 0))
        command = [os.environ["PROGRAM"], "--limits", "limits.txt", *arguments]
        self.program = subprocess.Popen(command, stdin=terminal, stdout=terminal)
        os.close(terminal)
        self.wait_for("quit")

    def press(self, keys):
        os.write(self.keyboard, keys.encode())

    def wait_for(self, text):
        output = b""
        while text.encode() not in output:
            output += os.read(self.keyboard, 4096)

    def save(self, keys_before=""):
        self.press(keys_before + CTRL_S)
        self.wait_for("Saved")

    def quit(self, keys=CTRL_Q):
        self.press(keys)
        try:
            while os.read(self.keyboard, 4096):
                pass
        except OSError:
            pass  # On Linux, this is how a read says that the program has closed the terminal.
        assert self.program.wait() == 0


def read(path):
    with open(path) as file:
        return file.read()


def write(path, text):
    with open(path, "w") as file:
        file.write(text)


def edit_and_save(path, code):
    """Opens a file of this code, types =, saves and quits. Returns what was saved."""
    write(path, code)
    editor = Editor(path, "--month", "2027-01")
    editor.save("=")
    editor.quit()
    return read(path)


def type_a_new_forecast(path):
    editor = Editor(path, "--month", "2028-02")
    editor.press("egll 291700z 2918/0124 24010kt 0800 nsc")
    editor.wait_for("Crosses")
    editor.save()
    editor.quit()
    saved = read(path)
    assert saved.startswith("EGLL 291700Z 2918/0124 24010KT 0800 NSC\n"), saved
    assert "Tue 29 Feb 18:00 to Thu 2 Mar 00:00 (30 hours): visibility 800 m" in saved, saved


def discard_an_edit(path):
    """A terminal can take Ctrl-D for the end of its input, but here it has to reach the question."""
    before = read(path)
    editor = Editor(path)
    editor.press(" RA" + CTRL_Q + "BKN008")
    editor.wait_for("discard")
    editor.quit(CTRL_D)
    assert read(path) == before


def replace_the_desks_file(path):
    """The desk renames a new file over its old one. Then a pipe with no writer takes its place."""
    editor = Editor(path)
    write("new.txt", "visibility 600 m\n")
    os.rename("limits.txt", "old.txt")
    os.rename("new.txt", "limits.txt")
    editor.save()
    assert read(path).endswith("Within limits for the whole validity.\n")

    os.remove("limits.txt")
    os.mkfifo("limits.txt")
    editor.press("=")
    editor.wait_for("not saved")
    editor.save()
    editor.quit()
    saved = read(path)
    assert "=" in saved and "can't read the limits" in saved and "Within limits" not in saved, saved
    os.rename("old.txt", "limits.txt")


def lines_for_each_minute():
    """Far more than any real forecast: a change for each minute of the longest validity."""
    lines = [OPENING]
    for minute in range(18 * 60 + 1, 48 * 60):
        time = f"{[31, 1][minute // 1440]:02}{minute // 60 % 24:02}{minute % 60:02}"
        lines.append(f"FM{time} 24010KT {['9999', '0800'][minute % 2]} BR BKN010")
    return lines


def save_the_most_changes():
    saved = edit_and_save("large.taf", "\n".join(lines_for_each_minute()))
    assert saved.count("(1 minute): visibility 800 m") == 900


def save_every_cause():
    """Adds a worse figure from each less certain cause, for the whole validity."""
    causes = ["BECMG", "TEMPO", "PROB40", "PROB40 TEMPO", "PROB30", "PROB30 TEMPO"]
    changes = [f"{cause} 3118/0124 0{7 - rank}00" for rank, cause in enumerate(causes)]
    saved = edit_and_save("causes.taf", "\n".join(lines_for_each_minute() + changes))
    assert saved.count("(1 minute): visibility 800 m, below 1500 m (prevailing)") == 900
    assert saved.count("(30 hours): visibility") == len(causes)


def save_the_most_overlaps():
    """Every two of these changes overlap. The messages mustn't name every pair."""
    saved = edit_and_save("overlaps.taf", "\n".join([OPENING] + ["TEMPO 0102/0106 0800"] * 1800))
    assert saved.count("Mistake: TEMPO 0102/0106 overlaps") == 1799
    assert "TEMPO 0102/0106 and 1789 more" in saved and len(saved) < 1_000_000


def save_a_long_remark():
    """The reading copies all 100,000 words."""
    saved = edit_and_save("remark.taf", OPENING + " RMK" + "\nNXT FCST BY 010300Z" * 25_000)
    assert saved.count(" NXT FCST BY 010300Z") == 25_000
    assert saved.endswith("Within limits for the whole validity.\n")


def desk_with_every_runway():
    runways = [
        f"runway {number:02}{side} {number * 10 - 5:03}\n"
        for number in range(1, 37)
        for side in ["", "L", "C", "R"]
    ]
    return "crosswind 5 kt\ntailwind 5 kt\navoid TS FZRA +SN\n[EGLL]\n" + "".join(runways)


def save_a_wind_for_each_minute(path):
    code = ""
    for index, line in enumerate(lines_for_each_minute()):
        wind = f"{index % 36 * 10 + 10:03}{100 + index // 36}KT"
        code += line.replace("24010KT", wind).replace("BR", "TSRA") + "\n"
    saved = edit_and_save(path, code)
    assert saved.count("(1 minute): no runway for wind") == 1800
    assert saved.count("to be avoided") == 1 and "(29 hours 59 minutes): thunderstorm" in saved


def page_through_the_short_list(path):
    """Every hour of this forecast differs from the one before."""
    editor = Editor(path)
    editor.press(F2)
    editor.wait_for("!RWY")
    editor.press(PAGE_DOWN * 4)
    editor.wait_for("Validity")
    editor.quit()


def list_a_month_of_hours():
    """A validity of a month is a mistake, but has 720 hours. Each has 216 groups to avoid."""
    kinds = ["DZ", "RA", "SN", "SG", "PL", "GR"]
    groups = [f"TS{first}{second}{third}" for first in kinds for second in kinds for third in kinds]
    write("month.taf", f"TAF EGLL 161700Z 0100/3100 24010KT 9999 {' '.join(groups)} NSC")
    editor = Editor("month.taf", "--month", "2027-01")
    editor.press(F2)
    editor.wait_for("Validity")
    editor.quit()


def main():
    signal.alarm(50)  # Ends the test if something that it waits for is never drawn.

    write("limits.txt", "visibility 1500 m\n")
    type_a_new_forecast("leap.taf")
    discard_an_edit("leap.taf")
    replace_the_desks_file("leap.taf")
    save_the_most_changes()
    save_every_cause()
    save_the_most_overlaps()
    save_a_long_remark()

    write("limits.txt", desk_with_every_runway())
    save_a_wind_for_each_minute("winds.taf")
    page_through_the_short_list("winds.taf")
    list_a_month_of_hours()


if __name__ == "__main__":
    main()
