"""How the scripts beside this file run the built program, $PROGRAM. This is no script itself."""
import os, resource, subprocess


def arguments(store, command):
    return [os.environ["PROGRAM"], store, *command.split()]


def start(store, command, **options):
    """Starts the command, with any of Popen's options, and doesn't wait for it."""
    return subprocess.Popen(arguments(store, command), **options)


def run(store, command, lines=(), timeout=None):
    """Gives these lines to a command that has to succeed, and returns the lines that it prints."""
    text = "".join(f"{line}\n" for line in lines)
    options = dict(input=text, timeout=timeout, check=True, stdout=subprocess.PIPE, text=True)
    *printed, unfinished = subprocess.run(arguments(store, command), **options).stdout.split("\n")
    assert unfinished == "", unfinished
    return printed


def seconds_used():
    usage = resource.getrusage(resource.RUSAGE_CHILDREN)
    return usage.ru_utime + usage.ru_stime


def run_within(most_seconds, store, command):
    """Like `run`, with a limit on processor time, so that a busy machine doesn't count."""
    before = seconds_used()
    printed = run(store, command)
    seconds = seconds_used() - before
    print(f"{store}: {command}: {seconds:.1f} s")
    assert seconds < most_seconds
    return printed
