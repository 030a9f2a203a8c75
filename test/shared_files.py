#!/usr/bin/env python3
"""Gives two of a command's files the same place, in each way that a shell can, and then two places.

A run whose output is another of its files has to be refused, and to change nothing. Any other run
has to give each output its own bytes.
"""
import itertools
import os
import socket
import subprocess
import tempfile
from pathlib import Path

EXAMPLES = Path(__file__).resolve().parent.parent / "examples"
INPUTS = {"formats": "gauge.formats", "archive": "weir.dat", "paper": "weir.paper"}
COMMANDS = {"convert": ["formats", "archive", "report", "values"], "rank": [*INPUTS, "ranks"]}
OPTIONS = {"report": "-f vax-d -r", "values": "-o"}

# Each way to reach a file has a command that prepares it, an argument and a redirection.
WAYS = {
    "name": ("", "{file}", ""),
    "linked folder": ("ln -s . {role}.to", "{role}.to/{file}", ""),
    "link": ("ln -s {file} {role}.to", "{role}.to", ""),
    "two links": ("ln -s {file} {role}.via; ln -s {role}.via {role}.to", "{role}.to", ""),
    "hard link": (": >> {file}; ln {file} {role}.to", "{role}.to", ""),
    "descriptor": (": >> {file}", "/dev/fd/{number}", "{number}{arrow} {file}"),
    "pipe": ("", "{arrow[0]}(cat {arrow} {file})", ""),
    "standard input": ("", "-", "< {file}"),
    "standard output": (": >> {file}", "", ">> {file}"),
}


def ways(role):
    if role == "ranks":
        return ["standard output"]
    stream = {"archive": ["standard input"], "values": ["standard output"]}.get(role, [])
    return [way for way in WAYS if not way.startswith("standard")] + stream


def contents(folder):
    return {path.name: path.read_bytes() for path in Path(folder).iterdir() if path.is_file()}


def run(command, reached):
    """`reached` has the file and the way for some roles. Returns the run, and the files around it."""
    steps, words = [], [f'"$PROGRAM" {command}']
    for number, role in enumerate(COMMANDS[command], 3):
        file, way = reached.get(role, (role, ways(role)[0]))
        arrow = "<" if role in INPUTS else ">>"
        step, argument, redirection = (
            part.format(file=file, role=role, number=number, arrow=arrow) for part in WAYS[way])
        steps.append(step)
        words += [OPTIONS.get(role, "") if argument else "", argument, redirection]

    with tempfile.TemporaryDirectory(dir=".") as folder:
        for role, example in INPUTS.items():
            Path(folder, role).write_bytes((EXAMPLES / example).read_bytes())
        subprocess.run(["bash", "-ec", "\n".join(steps)], cwd=folder, check=True)
        before = contents(folder)
        ended = subprocess.run(["bash", "-c", " ".join(words)], cwd=folder, capture_output=True)
        return ended, before, contents(folder)


def pairs(command):
    """Each two roles of which one is an output, with each way to reach them."""
    for first, second in itertools.combinations(COMMANDS[command], 2):
        for first_way, second_way in itertools.product(ways(first), ways(second)):
            is_streamed = first == "archive" and first_way in ["pipe", "standard input"]
            if second not in INPUTS and not (command == "rank" and is_streamed):
                yield first, first_way, second, second_way


wrong = []
for command, roles in COMMANDS.items():
    _, _, expected = run(command, {})
    assert all(expected[role] for role in roles)
    for first, first_way, second, second_way in pairs(command):
        case = f"{command}: {first} by {first_way}, {second} by {second_way}"
        if "pipe" not in (first_way, second_way):  # Nothing shows which file is behind a pipe.
            ended, before, after = run(command, {first: (first, first_way), second: (first, second_way)})
            if ended.returncode != 2 or b"would be overwritten" not in ended.stderr or after != before:
                wrong.append(f"{case}, in one place")

        ended, _, after = run(command, {first: (first, first_way), second: (second, second_way)})
        # A save replaces the name that it's given, so it parts that from the file's other hard links.
        after |= {role: after[f"{role}.to"] for role, way in [(first, first_way), (second, second_way)]
                  if way == "hard link"}
        if ended.returncode != 0 or any(after.get(role) != expected[role] for role in roles):
            wrong.append(f"{case}, apart: {ended.stderr}")

assert not wrong, "\n".join([f"{len(wrong)} runs went wrong", *wrong])


def convert(archive, report, **streams):
    arguments = ["convert", EXAMPLES / "gauge.formats", archive, "-f", "vax-d", "-r", report]
    return subprocess.run([os.environ["PROGRAM"], *arguments], timeout=60, **streams).returncode


# Two outputs can't be mixed in a pipe or a socket, but a terminal and /dev/null can be shared.
weir = EXAMPLES / "weir.dat"
near, far = socket.socketpair()
assert convert(weir, "/dev/stdout", stdout=subprocess.PIPE) == 2
assert convert(weir, "/dev/stdout", stdout=far) == 2
assert convert(weir, "/dev/stdout", stdout=os.openpty()[1]) == 0
assert convert(weir, "/dev/null", stdout=subprocess.DEVNULL) == 0

# One socket can bring the archive and take the values.
near.sendall(weir.read_bytes())
near.shutdown(socket.SHUT_WR)
assert convert("-", "losses", stdin=far, stdout=far) == 0
far.close()
assert near.makefile().read() == "reading,value\n1,3.25\n2,3.31\n3,\n4,4.5\n"
