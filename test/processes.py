#!/usr/bin/env python3
"""Runs the built program with real workers that are killed, frozen and interrupted."""
import os
import resource
import signal
import time

from helpers import INTERRUPTS, columns_of, finish, random_words, run_tests, save, start


def wait_until(condition):
    deadline = time.monotonic() + 20
    while not condition():
        assert time.monotonic() < deadline, "it didn't happen in time"
        time.sleep(0.005)


def read_proc(pid, name):
    try:
        with open(f"/proc/{pid}/{name}") as file:
            return file.read()
    except (FileNotFoundError, ProcessLookupError):
        return ""


def is_worker(pid):
    return "--worker\0" in read_proc(pid, "cmdline")


def workers_of(command, count):
    def find():
        pids = [int(name) for name in os.listdir("/proc") if name.isdigit()]
        parent = f"PPid:\t{command.pid}\n"
        return [pid for pid in pids if parent in read_proc(pid, "status") and is_worker(pid)]

    wait_until(lambda: len(find()) == count)
    return find()


def bytes_read_by(pid):
    counts = read_proc(pid, "io").split()
    return int(counts[1]) if counts else 0


def wait_for_a_branch(pid):
    """Waits until a worker has read the planted list, and several messages after it."""
    seen = set()

    def has_read_on():
        bytes_read = bytes_read_by(pid)
        if bytes_read > job_words_size:
            seen.add(bytes_read)
        return len(seen) > 3

    wait_until(has_read_on)


# A fill is planted behind 60 branches that each use up their budget.
rows = random_words(7, 8, 8)
columns = columns_of(rows)
save("grid", ["." * 8] * 7)
noise = random_words(150_000, 7, 8)
save("noise", noise)
planted_words = columns + random_words(60, 8, 8) + rows + noise
save("words", planted_words)
job_words_size = sum(len(f'"{word}",') for word in set(planted_words))
PLANTED = ["grid", "words", "--budget", "200"]
ENDLESS = ["grid", "noise", "--budget", "1000000000000"]
code, answer, err = finish(start(*PLANTED, "-j", "1"))
assert (code, answer.split()[:7], err) == (3, rows, ""), (code, answer, err)


def test_any_number_of_workers_agree():
    for workers in ["2", "7"]:
        assert finish(start(*PLANTED, "-j", workers)) == (3, answer, "")


def test_stats_are_the_same_with_more_workers_and_a_killed_one():
    code, out, err = finish(start(*PLANTED, "--stats", "-j", "1"))
    assert (code, out.split("Searched ")[0], err) == (3, answer, ""), (code, out, err)
    command = start(*PLANTED, "--stats", "-j", "2")
    killed, _ = workers_of(command, 2)
    wait_for_a_branch(killed)
    os.kill(killed, signal.SIGKILL)
    assert finish(command)[:2] == (3, out)


def test_no_worker_outlives_an_answer():
    command = start(*PLANTED, "-j", "2")
    workers = workers_of(command, 2)
    assert finish(command) == (3, answer, "")
    assert not any(os.path.exists(f"/proc/{pid}") for pid in workers)


def test_killed_and_frozen_workers_are_replaced():
    command = start(*PLANTED, "-j", "2", "--timeout", "2s")
    killed, frozen = workers_of(command, 2)
    wait_for_a_branch(frozen)
    os.kill(frozen, signal.SIGSTOP)
    wait_for_a_branch(killed)
    os.kill(killed, signal.SIGKILL)
    code, out, err = finish(command)
    assert (code, out) == (3, answer), (code, out, err)
    assert "crashed, retrying" in err and "went silent, retrying" in err, err
    assert not is_worker(frozen)


def test_a_killed_worker_that_cannot_be_replaced():
    command = start(*PLANTED, "-j", "2", "--retries", "1")
    workers = workers_of(command, 2)
    wait_for_a_branch(workers[0])
    wait_for_a_branch(workers[1])
    resource.prlimit(command.pid, resource.RLIMIT_NOFILE, (3, 3))
    os.kill(workers[0], signal.SIGKILL)
    code, out, err = finish(command)
    assert (code, out) == (3, answer), (code, out, err)
    assert "couldn't be started" in err, err


def test_workers_that_are_killed_and_frozen_as_they_start():
    command = start(*PLANTED, "-j", "2", "--timeout", "2s")
    killed, frozen = workers_of(command, 2)
    os.kill(frozen, signal.SIGSTOP)
    os.kill(killed, signal.SIGKILL)
    code, out, err = finish(command)
    assert (code, out) == (3, answer), (code, out, err)
    assert "crashed, retrying" in err and not is_worker(frozen), err


def test_a_long_search_or_a_suspended_command_is_not_silence():
    command = start(*ENDLESS, "--branches", "1", "--timeout", "2s")
    workers_of(command, 1)
    time.sleep(2.5)
    command.send_signal(signal.SIGSTOP)
    time.sleep(2.5)
    command.send_signal(signal.SIGCONT)
    time.sleep(0.5)
    command.terminate()
    assert finish(command) == (-signal.SIGTERM, "", "gridfill: interrupted\n")


def start_and_pause_while_loading():
    command = start("row", "numbers", "-j", "4", "--timeout", "2s", "--retries", "0")
    while command.poll() is None:
        workers = read_proc(command.pid, f"task/{command.pid}/children").split()
        if any(bytes_read_by(pid) > 200_000 for pid in workers):
            break
    command.send_signal(signal.SIGSTOP)
    return command


def test_a_command_that_is_paused_while_its_workers_load():
    save("row", ["." * 7])
    save("numbers", [str(number) for number in range(1_000_000, 2_000_000)])

    # It takes a few tries to pause one in the middle of a write.
    commands = [start_and_pause_while_loading() for _ in range(8)]
    time.sleep(2.5)
    results = []
    for command in commands:
        command.send_signal(signal.SIGCONT)
        results.append(finish(command))
    expected = (0, "1000000\n\n1-Across 1000000\n\nThis is the earliest fill.\n", "")
    assert results == [expected] * len(commands), results


def test_ctrl_c_stops_every_worker():
    command = start(*ENDLESS, "-j", "3")
    workers = workers_of(command, 3)
    os.kill(workers[0], signal.SIGSTOP)
    os.killpg(command.pid, signal.SIGINT)
    assert finish(command) == (-signal.SIGINT, "", "gridfill: interrupted\n")
    assert not any(os.path.exists(f"/proc/{pid}") for pid in workers)


def test_workers_end_if_the_command_is_killed():
    command = start(*ENDLESS, "-j", "2")
    workers = workers_of(command, 2)
    os.kill(workers[0], signal.SIGSTOP)
    command.kill()
    finish(command)
    wait_until(lambda: not any(is_worker(pid) for pid in workers))


def test_an_interrupt_between_searches_or_in_the_final_one():
    # Only the planted fill scores 10, and the search of the rest doesn't end.
    save("scored", [f"{word};10" for word in rows + columns] + [f"{word};50" for word in noise])
    for sent in INTERRUPTS:
        for running in [0, 2]:
            command = start("grid", "scored", *ENDLESS[2:], "--cleanest", "-j", "2")
            assert command.stderr.readline() == "gridfill: found a fill with lowest score 10\n"
            workers = workers_of(command, running) if running else []
            command.send_signal(sent)
            code, out, err = finish(command)
            assert (code, out) == (-sent, ""), (code, out, err)
            if running:
                assert err == "gridfill: interrupted\n", err
            assert not any(os.path.exists(f"/proc/{pid}") for pid in workers)


run_tests(globals())
