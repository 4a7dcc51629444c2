"""What the Python scripts share. It has no #! line, so it isn't run as a test."""
import os
import subprocess


def run(command, *operands, exit_code=0, seconds=None):
    """Runs the built program, $PROGRAM. The command is split at spaces, and the operands aren't."""
    arguments = [*command.split(), *operands]
    done = subprocess.run([os.environ["PROGRAM"], *arguments], capture_output=True, text=True,
                          timeout=seconds)
    assert done.returncode == exit_code, (arguments, done.returncode, done.stderr)
    return done


def write(path, data):
    with open(path, "wb") as file:
        file.write(data)


def write_lines(path, lines):
    write(path, "\n".join(lines).encode())
