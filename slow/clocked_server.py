"""Runs the built server on a clock that a script can move, so that its days really close.

Scenes have no memory limit, and the program is linked statically. So this replaces clock_gettime in
the server's own copy of the vDSO, which works only on Linux for x86-64.
"""
import contextlib
import ctypes
import http.client
import json
import os
import pathlib
import socket
import struct
import subprocess
import tempfile
import time
from datetime import datetime, timedelta, timezone

PROGRAM = os.path.abspath(os.environ.get("PROGRAM", "tmp/main"))
NOON = datetime(2027, 3, 1, 12, tzinfo=timezone.utc)
DAY = timedelta(days=1)

libc = ctypes.CDLL(None)
PTRACE_TRACEME, PTRACE_DETACH = 0, 17

SHIFTED_CLOCK = bytes.fromhex(
    "b8e4000000 0f05"  # make the system call
    "85ff 7405 83ff05 750a"  # and for CLOCK_REALTIME or its coarse form,
    "488b1504000000 480116"  # add the number that follows this code to the seconds
    "c3"
)


def symbol_offset(elf, wanted):
    (start,), (count,) = struct.unpack_from("<Q", elf, 0x28), struct.unpack_from("<H", elf, 0x3C)
    sections = [struct.unpack_from("<4xI16xQQI", elf, start + 64 * i) for i in range(count)]
    _, symbols, size, link = next(section for section in sections if section[0] == 11)  # .dynsym
    for at in range(symbols, symbols + size, 24):
        name, offset = struct.unpack_from("<I4xQ", elf, at)
        if elf.startswith(wanted + b"\0", sections[link][1] + name):
            return offset


class Server:
    def __init__(self, folder, memory):
        with socket.socket() as spare:
            spare.bind(("127.0.0.1", 0))
            self.port = spare.getsockname()[1]

        self.log = pathlib.Path(folder, "log")
        self.process = subprocess.Popen(
            [PROGRAM],
            cwd=folder,
            env={"PORT": str(self.port), "STET_MEMORY": memory},
            stdout=subprocess.PIPE,
            stderr=self.log.open("w"),
            preexec_fn=lambda: libc.ptrace(PTRACE_TRACEME, 0, 0, 0),
        )
        self.proc = pathlib.Path("/proc", str(self.process.pid))

    def start_at(self, now):
        os.waitpid(self.process.pid, 0)  # It has stopped before its first instruction.
        vdso = next(line for line in (self.proc / "maps").open() if "[vdso]" in line)
        start, end = (int(bound, 16) for bound in vdso.split()[0].split("-"))
        self.memory = os.open(self.proc / "mem", os.O_RDWR)
        clock = start + symbol_offset(os.pread(self.memory, end - start, start), b"clock_gettime")
        code = end - 64
        os.pwrite(self.memory, SHIFTED_CLOCK, code)
        os.pwrite(self.memory, b"\xe9" + struct.pack("<i", code - clock - 5), clock)
        self.shift_address = code + len(SHIFTED_CLOCK)
        self.set_clock(now)
        libc.ptrace(PTRACE_DETACH, self.process.pid, 0, 0)
        assert self.process.stdout.readline(), "the server didn't start"

    def set_clock(self, now):
        shift = int(now.timestamp() - time.time()) + 1
        os.pwrite(self.memory, struct.pack("<q", shift), self.shift_address)

    def cpu_ticks(self):
        return sum(map(int, (self.proc / "stat").read_text().split()[13:15]))

    def finish_jobs(self, seconds=600):
        """No route says that closing or purging is done, so this waits until the server is idle."""
        deadline = time.monotonic() + seconds
        time.sleep(2)
        while True:
            before = self.cpu_ticks()
            time.sleep(2)
            assert "is stuck" not in self.log.read_text(), "a step of a job failed"
            assert time.monotonic() < deadline, "a job took too long"
            if self.cpu_ticks() - before < 5:
                return

    def call(self, path, body=None, token=None, method=None):
        headers = {"content-type": "application/json"}
        if token:
            headers["authorization"] = f"Bearer {token}"

        with contextlib.closing(http.client.HTTPConnection("127.0.0.1", self.port, 90)) as link:
            method = method or ("POST" if body else "GET")
            link.request(method, path, body and json.dumps(body), headers)
            reply = link.getresponse()
            return reply.status, json.loads(reply.read() or "null")


@contextlib.contextmanager
def running(memory):
    """A new server, at NOON."""
    with tempfile.TemporaryDirectory() as folder:
        server = Server(folder, memory)
        try:
            server.start_at(NOON)
            yield server
        finally:
            server.process.kill()
            server.process.wait()


class Site:
    """The site example.com of a new member."""

    def __init__(self, server, owner):
        self.call = server.call
        self.token = self.call("/join", {"name": owner, "password": "a long password"})[1]["token"]
        self.path = "/sites/" + self.call("/sites", {"domain": "example.com"}, self.token)[1]["id"]
        self.key = self.call(f"{self.path}/keys", {"label": "web"}, self.token)[1]["key"]

    def add_goal(self, name, steps):
        assert self.call(f"{self.path}/goals", {"name": name, "steps": steps}, self.token)[0] == 201

    def try_post(self, views):
        return self.call("/views", {"views": views}, self.key)

    def post(self, views):
        reply = self.try_post(views)
        assert reply == (200, {"accepted": len(views), "refused": []}), reply

    def report(self, query):
        status, report = self.call(f"{self.path}/report?{query}", token=self.token)
        assert status == 200, (query, status, report)
        return report


def random_page(size):
    return "/" + os.urandom(size // 2).hex()[: size - 1]
