"""Runs the built program, $PROGRAM, for the scripts here and in slow/."""
import fcntl
import os
import pty
import struct
import subprocess
import termios
import threading


def start(path, *arguments, wrapper=()):
    """Returns the process and its keyboard. Its report goes to `path`."""
    keyboard, terminal = pty.openpty()
    fcntl.ioctl(terminal, termios.TIOCSWINSZ, struct.pack("4H", 24, 80, 0, 0))
    with open(path, "w") as output:
        program = subprocess.Popen(
            [*wrapper, os.environ["PROGRAM"], *arguments],
            stdin=terminal, stdout=output, stderr=terminal,
            start_new_session=True, preexec_fn=lambda: fcntl.ioctl(0, termios.TIOCSCTTY, 0))
    os.close(terminal)
    return program, keyboard


def run(keys, path, *arguments):
    """Returns the exit code, and all that the terminal was sent."""
    program, keyboard = start(path, *arguments)
    screen = b""
    while b"Outline" not in screen:
        screen += os.read(keyboard, 4096)

    def type_keys():
        with open(keyboard, "wb", closefd=False) as typist:
            typist.write(keys.encode())

    threading.Thread(target=type_keys, daemon=True).start()
    try:
        while chunk := os.read(keyboard, 65536):
            screen += chunk
    except OSError:
        pass  # On Linux, this is how a read says that the program has closed the terminal.
    return program.wait(), screen.decode()


def read(path):
    with open(path) as file:
        return file.read()


def report_on(path):
    """Returns what --report prints, with no terminal."""
    return subprocess.run(
        [os.environ["PROGRAM"], "--report", path], stdin=subprocess.DEVNULL, stdout=subprocess.PIPE,
        start_new_session=True, text=True, check=True).stdout
