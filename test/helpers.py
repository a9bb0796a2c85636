"""What the scripts here share. They run the built program, $PROGRAM, in an empty folder."""
import os
import random
import signal
import string
import subprocess

INTERRUPTS = [signal.SIGINT, signal.SIGTERM, signal.SIGHUP]

# A grid the size of a Sunday puzzle, with short entries that are easy to fill.
SUNDAY = ["".join("#" if (x + 2 * y) % 7 == 3 else "." for x in range(21)) for y in range(21)]

rng = random.Random(1)


def random_word(length):
    return "".join(rng.choices(string.ascii_uppercase, k=length))


def random_words(count, shortest, longest):
    return [random_word(rng.randint(shortest, longest)) for _ in range(count)]


def columns_of(rows):
    return ["".join(column) for column in zip(*rows)]


def save(name, lines):
    with open(name, "w") as file:
        file.write("\n".join(lines) + "\n")


def start(*arguments):
    return subprocess.Popen(
        [os.environ["PROGRAM"], *arguments],
        stdout=subprocess.PIPE,
        stderr=subprocess.PIPE,
        text=True,
        start_new_session=True,
        # A shell's background jobs ignore Ctrl-C, and nohup's SIGHUP, and they'd pass that on.
        preexec_fn=lambda: [signal.signal(sent, signal.SIG_DFL) for sent in INTERRUPTS],
    )


def finish(command, timeout=50):
    """Waits for a command, and returns its exit code, its output and what it logged."""
    try:
        out, err = command.communicate(timeout=timeout)
    finally:
        command.kill()
    return command.returncode, out, err


def run(grid, words, *options, timeout):
    """Runs the program on these lines, with two workers, and returns what `finish` does."""
    save("grid", grid)
    save("words", words)
    return finish(start("grid", "words", "-j", "2", *options), timeout)


def run_tests(names):
    """Runs each function whose name begins with test_. Pass it the script's globals()."""
    for name, test in list(names.items()):
        if name.startswith("test_"):
            print(name, flush=True)
            test()
