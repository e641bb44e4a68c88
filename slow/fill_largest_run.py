#!/usr/bin/env python3
"""Fills the largest run, which has lost every odd packet, while an ordinary run is sent beside it.

It takes about two minutes, so the gate doesn't run it. From the project's top:

    stet build src/main.stet -o tmp/receiver
    stet build src/sender/main.stet -o tmp/sender
    slow/fill_largest_run.py tmp/receiver tmp/sender
"""
import os, struct, tempfile, time, zlib

from rig import chainage, finish, local_socket, receiver_in, start_sender, write_survey

COUNT, PACKETS, RUN = 10_000_000, 200_000, b"east"


def check_whole_record(name, count):
    with open(f"records/{name}.csv") as record:
        next(record)
        assert next(record) == f"measured,0.000,{chainage(count - 1)},,,\n"
        for index in range(count):
            assert next(record) == f"sample,{chainage(index)},,1435.000,2.000,\n"
        assert next(record, None) is None


def read_fingerprint():
    """Takes it from the end of the real sender's first packet."""
    with local_socket(timeout=60) as listener:
        with start_sender("large.csv", listener.getsockname()[1]) as sender:
            try:
                return listener.recv(2000)[-12:-4]
            finally:
                sender.kill()


def datagram(kind, body):
    padded = (b"RDG1" + bytes([kind, len(RUN)]) + RUN + body).ljust(336, b"\0")
    return padded + struct.pack(">I", zlib.crc32(padded))


def send_even_packets(port, fingerprint):
    """Plays a sender with a buffer of one packet. It waits for the receiver, so that no others are lost."""
    plan = struct.pack(">qqII", 0, 250 * (COUNT - 1), COUNT, 1000)
    with local_socket(timeout=60) as car:
        car.connect(("127.0.0.1", port))
        for number in range(0, PACKETS, 2):
            samples = (struct.pack(">qii", 250 * (number * 50 + i), 1_435_000, 2000) for i in range(50))
            batch = struct.pack(">IIIB", number, number + 1, number, 50) + b"".join(samples)
            car.send(datagram(1, plan + batch + b"\1" + fingerprint))
            if number % 100 == 0:
                # A fill's heartbeat is answered once all that came before it has been saved.
                car.send(datagram(8, fingerprint))
                car.recv(2000)
        car.send(datagram(2, plan + struct.pack(">II", PACKETS, PACKETS) + b"\1" + fingerprint))

    deadline = time.monotonic() + 120
    while not os.path.exists("records/east.csv"):
        assert time.monotonic() < deadline, "the run has no record"
        time.sleep(0.1)
    with open("records/east.csv") as record:
        assert sum(line.startswith("uninspected,") for line in record) == 100_000


def fill_beside_an_ordinary_run(port):
    began = time.monotonic()

    # This lasts 70 s, so that it's still going as the large record is written.
    with start_sender("small.csv", port) as ordinary:
        code, output = finish(start_sender("large.csv", port, "--fill", "east", "--rate", "100000"))
        seconds = time.monotonic() - began
        name = ordinary.communicate(timeout=120)[0].split(":")[0]

    print(f"the fill took {seconds:.1f} s")
    assert code == 0
    assert output == "east: filling 5000000 of 10000000 samples\neast: 10000000 of 10000000 samples were recorded\n"
    assert 50 <= seconds <= 120
    assert ordinary.returncode == 0
    check_whole_record(name, 70_000)
    check_whole_record("east", COUNT)


with tempfile.TemporaryDirectory() as folder:
    os.chdir(folder)
    write_survey("large.csv", COUNT)
    write_survey("small.csv", 70_000)
    with receiver_in(".") as (_, port):
        send_even_packets(port, read_fingerprint())
        fill_beside_an_ordinary_run(port)
