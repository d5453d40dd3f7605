#!/usr/bin/env python3
"""Fills the built receiver to its limit from 100 panels at once, kills it, and checks the results.

The frames are made here, with none of the receiver's code. The runner sets PROGRAM and PORT.
"""
import os
import signal
import socket
import subprocess
import time
from concurrent.futures import ThreadPoolExecutor

PORT = int(os.environ["PORT"])
ACCOUNTS = [f"A{number:03}" for number in range(100)]
ZONES = 1000
REPORTS_PER_PANEL = 2500  # Together they send 250,000, which is the limit.
REASON = "\N{FIRE}" * 200  # The longest that there can be.


def crc_of_byte(value):
    for _ in range(8):
        value = (value >> 1) ^ 0xA001 if value & 1 else value >> 1
    return value


CRC_TABLE = [crc_of_byte(value) for value in range(256)]


def frame(body):
    crc = 0
    for byte in body.encode():
        crc = (crc >> 8) ^ CRC_TABLE[(crc ^ byte) & 0xFF]
    return f"\n{crc:04X}{len(body):04X}{body}\r".encode()


def report(account, sequence, code, zone):
    now = time.strftime("_%H:%M:%S,%m-%d-%Y", time.gmtime())
    return frame(f'"ADM-CID"{sequence:04}L0#{account}[#{account}|{code} 01 {zone:03}]{now}')


def ack(account, sequence):
    return frame(f'"ACK"{sequence:04}L0#{account}[]')


def exchange(port, sent=b""):
    """Sends the bytes on a new connection, and returns all that comes back."""
    with socket.create_connection(("127.0.0.1", port), timeout=120) as connection:
        connection.sendall(sent)
        connection.shutdown(socket.SHUT_WR)
        return connection.makefile("rb").read()


def ask(line):
    return exchange(PORT + 2, f"{line}\n".encode()).decode()


def start():
    command = [os.environ["PROGRAM"], "--listen", f"127.0.0.1:{PORT}", "--data", "data"]
    command += ["--results-port", str(PORT + 1), "--devices", "list.csv"]
    command += ["--codes", "1110:3110", "--tolerance", "10m", "--control-port", str(PORT + 2)]
    command += ["--codes", "1115:3115"]
    with open("output.txt", "w") as output:
        server = subprocess.Popen(command, stdout=output)
    while server.poll() is None and len(open("output.txt").readlines()) < 4:
        time.sleep(0.1)
    assert server.poll() is None, "the receiver didn't start"
    return server


def walk(account):
    """Trips and restores every zone, and then retests zone 0 and trips the first 500 again."""
    for first in range(0, REPORTS_PER_PANEL, 500):
        if first == 2000:
            assert ask(f"retest {account} 0 {REASON}") == "ok: attempt 2\n"
        code = 3110 if 1000 <= first < 2000 else 1110
        batch = range(first, first + 500)
        sent = b"".join(report(account, at + 1, code, at % ZONES) for at in batch)
        assert exchange(PORT, sent) == b"".join(ack(account, at + 1) for at in batch)


def listed_code(zone):
    """Every zone will send 1110, which is wrong only for the last."""
    return "1115" if zone == ZONES - 1 else "1110" if zone % 2 else ""


with open("list.csv", "w") as devices:
    devices.write("account,zone,code\n")
    for account in ACCOUNTS:
        devices.writelines(f"{account},{zone},{listed_code(zone)}\n" for zone in range(ZONES))

server = start()
try:
    longest = '"NULL"0000L0#A000[' + "x" * 4076 + "]"
    assert len(longest) == 0xFFF and exchange(PORT, frame(longest)) == ack("A000", 0)

    # A web page mustn't be able to forge a report through its visitor's browser.
    try:
        post = b"POST / HTTP/1.1\r\nHost: a\r\n\r\n" + report("BAD", 1, 1110, 1)
        assert exchange(PORT, post) == b""
    except (ConnectionError, BrokenPipeError):
        pass

    # Nor can it give a command, and nor can a line that's unfinished or too long.
    for sent in (b"POST / HTTP/1.1\r\nHost: a\r\n\r\nskip A000 1 Forged\n", b"skip A000 1 Cut sh"):
        assert exchange(PORT + 2, sent) == b"error: bad command\n"
    assert ask("skip A000 1 Locked".ljust(2**20 + 1)) == "error: bad command\n"
    assert ask("skip A000 2 Locked".ljust(2**20)) == "ok: skipped\n"
    assert ask("record").count("skipped") == 1

    with ThreadPoolExecutor(len(ACCOUNTS)) as pool:
        list(pool.map(walk, ACCOUNTS))

    server.kill()
    server.wait()
    server = start()

    # It's full, so a repeat is acknowledged and a new report isn't.
    sent = report("A000", 2500, 1110, 499) + report("A000", 2501, 3110, 499)
    assert exchange(PORT, sent) == ack("A000", 2500)

    results = exchange(PORT + 1).decode()
    lines = results.splitlines()
    assert lines[0] == "49900 of 100000 passed, 50100 unfinished, 0 silent, 0 unlisted", lines[0]
    assert lines[1].startswith("FULL") and len(lines) == 100_004
    assert sum(line.endswith("  expected 1115, sent 1110") for line in lines) == 100

    assert ask("retest A000 1 Late") == ask("skip A000 1 Late") == "error: full\n"
    record = ask("record").splitlines()
    assert len(record) == 100_102 and record[-1] == f',,"{lines[1]}",,,,,,,,'
    assert sum(",2,unfinished,1,0," in row and row.endswith(f",{REASON},") for row in record) == 100

    server.send_signal(signal.SIGINT)
    assert server.wait(timeout=60) == 0
    assert open("output.txt", encoding="utf-8").read().endswith(results)
finally:
    server.kill()
