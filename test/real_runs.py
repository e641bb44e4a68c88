#!/usr/bin/env python3
"""Runs the built programs on real sockets: through a lossy relay, beside a flood, and on the largest run."""
import os, random, socket, struct, subprocess, threading, time, zlib

PORT = int(os.environ["PORT"])
SENDER = os.path.join(os.environ["BIN"], "sender")


# These are looked up, because formatting them for ten million samples took most of the script's time.
QUARTERS = [".000", ".250", ".500", ".750"]
GAUGES = [f"1435.{i:03}" for i in range(1000)]
CANTS = [f"-{i + 1}.500" for i in range(7)]


def sample(index):
    return str(index // 4) + QUARTERS[index % 4], GAUGES[index % 1000], CANTS[index % 7]


def write_samples(count):
    with open("in.csv", "w") as file:
        file.write("chainage_m,gauge_mm,cant_mm\n")
        file.writelines("%s,%s,%s\n" % sample(index) for index in range(count))


def send(port, *options):
    """Sends in.csv, and returns the run's name."""
    command = [SENDER, "in.csv", "--to", f"127.0.0.1:{port}", *options]
    output = subprocess.run(command, check=True, stdout=subprocess.PIPE, text=True, timeout=300).stdout
    print(output, end="")
    return output.split(":")[0]


def check_record(name, count):
    """Checks that the record covers the run and is truthful. Returns its uninspected stretches."""
    uninspected, reached, owed, previous_kind = [], 0, iter(()), None
    with open(f"records/{name}.csv") as record:
        next(record)
        for line in record:
            if line.startswith("sample,"):
                assert line == "sample,%s,,%s,%s,\n" % sample(next(owed)), line
                continue
            assert next(owed, None) is None, "a measured stretch lacks a sample"
            kind, start, end, *_ = line.split(",")
            first, last = round(float(start) * 4), round(float(end) * 4)
            assert first == reached <= last and kind != previous_kind, line
            reached, previous_kind = last, kind
            if kind == "measured":
                owed = iter(range(first, last + 1))
            else:
                assert kind == "uninspected", line
                uninspected.append((first, last))
    assert next(owed, None) is None and reached == count - 1, "the record stops short"
    return uninspected


def batch_number(datagram):
    """Reads a datagram by the layout in PROTOCOL.md. Returns None unless it has an ordinary run's samples."""
    assert datagram[:4] == b"RDG1" and datagram[-4:] == struct.pack(">I", zlib.crc32(datagram[:-4]))
    return struct.unpack_from(">I", datagram, 6 + datagram[5] + 32)[0] if datagram[4] == 1 else None


def start_relay(port, blocked):
    """Loses, repeats and reorders datagrams in both directions, and never passes the blocked packets."""
    relay = socket.socket(socket.AF_INET, socket.SOCK_DGRAM)
    relay.bind(("127.0.0.1", port))

    def run():
        rng, held, receiver, car = random.Random(1), [], ("127.0.0.1", PORT), None
        while True:
            datagram, source = relay.recvfrom(2000)
            if source != receiver:
                car = source
            if batch_number(datagram) not in blocked:
                held += [(datagram, car if source == receiver else receiver)] * rng.choice([0, 1, 1, 1, 2])
            while held and rng.random() < 0.8:
                relay.sendto(*held.pop(rng.randrange(len(held))))

    threading.Thread(target=run, daemon=True).start()


def losses_are_repaired_or_marked_and_then_filled():
    # The buffer holds all but the first two of the 400 packets to the end, so only those can be lost.
    write_samples(20_000)
    start_relay(PORT + 1, blocked={0, 1})
    name = send(PORT + 1, "--rate", "20000", "--buffer", "398")
    assert check_record(name, 20_000) == [(0, 100)]

    # The relay only blocks a run's own packets, and not a fill's.
    assert send(PORT + 1, "--fill", name) == name
    assert check_record(name, 20_000) == []


def junk_does_not_spoil_a_run():
    def flood():
        rng = random.Random(2)
        with socket.socket(socket.AF_INET, socket.SOCK_DGRAM) as junk:
            for _ in range(100_000):
                body = b"RDG1\x01\x01a" + rng.randbytes(rng.randrange(1400))
                junk.sendto(body + struct.pack(">I", zlib.crc32(body)), ("127.0.0.1", PORT))

    write_samples(20_000)
    flooding = threading.Thread(target=flood)
    flooding.start()
    name = send(PORT, "--rate", "20000", "--buffer", "400")
    flooding.join()
    assert check_record(name, 20_000) == []


def a_pipe_is_refused_before_anything_is_sent():
    command = [SENDER, "/dev/stdin", "--to", f"127.0.0.1:{PORT}"]
    rows = "chainage_m,gauge_mm,cant_mm\n1,1435,0\n"
    outcome = subprocess.run(command, input=rows, capture_output=True, text=True, timeout=60)
    assert (outcome.returncode, outcome.stdout) == (2, ""), outcome


def the_largest_run_is_recorded():
    # How much is lost at this rate depends on the machine, but the last 4,096 packets never are.
    count = 10_000_000
    write_samples(count)
    name = send(PORT, "--rate", "1000000", "--buffer", "4096", "--linger", "4m")
    assert all(last <= count - 4096 * 50 for _, last in check_record(name, count))


command = [os.environ["PROGRAM"], "--listen", f"127.0.0.1:{PORT}", "--data", "data", "--records", "records"]
receiver = subprocess.Popen(command, stdout=subprocess.PIPE, text=True)
try:
    assert receiver.stdout.readline().startswith("listening on")
    for check in (
        a_pipe_is_refused_before_anything_is_sent,
        losses_are_repaired_or_marked_and_then_filled,
        junk_does_not_spoil_a_run,
        the_largest_run_is_recorded,
    ):
        began = time.monotonic()
        check()
        print(f"{check.__name__}: {time.monotonic() - began:.1f} s")
    receiver.terminate()
    assert receiver.wait(30) == 0
finally:
    receiver.kill()
