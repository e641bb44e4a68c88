#!/usr/bin/env python3
"""Fills a run of 3 million samples whose data is damaged, and pauses receivers as they read it undamaged.

It takes about six minutes, so the gate doesn't run it. From the project's top:

    stet build src/main.stet -o tmp/receiver
    stet build src/sender/main.stet -o tmp/sender
    slow/unreadable_run.py tmp/receiver tmp/sender
"""
import contextlib, filecmp, glob, os, shutil, signal, struct, tempfile, threading, time
from concurrent.futures import ThreadPoolExecutor

from rig import finish, local_socket, receiver_in, start_sender, write_survey

PAUSES = 24
ONE_AT_A_TIME = threading.Lock()


def start_relay(port, passes):
    """Returns the port of a relay that asks `passes` about each of the sender's datagrams."""
    relay, receiver = local_socket(), ("127.0.0.1", port)

    def run():
        while True:
            datagram, source = relay.recvfrom(2000)
            if source == receiver:
                relay.sendto(datagram, car)
            elif passes(datagram):
                car = source
                relay.sendto(datagram, receiver)

    threading.Thread(target=run, daemon=True).start()
    return relay.getsockname()[1]


def send_tunnel_run():
    def passes(datagram):
        return datagram[4] != 1 or not 100 <= struct.unpack_from(">I", datagram, 6 + datagram[5] + 32)[0] <= 150

    os.mkdir("sent")
    with receiver_in("sent") as (_, port):
        code, output = finish(start_sender("large.csv", start_relay(port, passes), "--rate", "100000"))
    assert code == 0
    return output.split(":")[0]


def fill_damaged(run):
    shutil.copytree("sent", "damaged")
    path = max(glob.glob("damaged/data/store/*.table"), key=os.path.getsize)
    with open(path, "r+b") as table:
        contents = bytearray(table.read())
        contents[len(contents) // 2] ^= 1
        table.seek(0)
        table.write(contents)

    with receiver_in("damaged") as (_, port):
        car = start_sender("small.csv", port)
        time.sleep(5)
        for _ in range(2):
            assert finish(start_sender("large.csv", port, "--fill", run))[0] == 1
        code, output = finish(car)

    assert code == 0 and output.endswith("30000 of 30000 samples were recorded\n")
    assert filecmp.cmp(f"sent/records/{run}.csv", f"damaged/records/{run}.csv", shallow=False)
    with open("damaged/log") as log:
        assert any(run in line and "damaged" in line for line in log)


def fill_with_pause(run, number):
    """Each number pauses its receiver another time after the first question."""
    folder, questions, is_paused = f"paused{number}", [], threading.Event()

    def pause():
        receiver.send_signal(signal.SIGSTOP)
        is_paused.set()

    def passes(datagram):
        if datagram[4] == 6:
            questions.append(datagram)
            if len(questions) == 1:
                threading.Timer(0.003 * number, pause).start()
        return True

    with contextlib.ExitStack() as stack:
        with ONE_AT_A_TIME:
            shutil.copytree("sent", folder)
            receiver, port = stack.enter_context(receiver_in(folder))
            for path in glob.glob(f"{folder}/data/store/*.table"):
                with open(path, "rb") as table:
                    os.fsync(table.fileno())
                    os.posix_fadvise(table.fileno(), 0, 0, os.POSIX_FADV_DONTNEED)
            filler = start_sender("large.csv", start_relay(port, passes), "--fill", run)
            assert is_paused.wait(60)

        time.sleep(65)
        receiver.send_signal(signal.SIGCONT)
        assert finish(filler)[0] == 1
        time.sleep(1)
        assert receiver.poll() is None, f"the receiver ended with {receiver.returncode}"
        with ONE_AT_A_TIME:
            code, output = finish(start_sender("large.csv", port, "--fill", run))
        assert code == 0 and output.endswith("3000000 of 3000000 samples were recorded\n")


with tempfile.TemporaryDirectory() as top:
    os.chdir(top)
    write_survey("large.csv", 3_000_000)
    write_survey("small.csv", 30_000)
    name = send_tunnel_run()
    with ThreadPoolExecutor(1 + PAUSES) as pool:
        checks = [pool.submit(fill_damaged, name)]
        checks += [pool.submit(fill_with_pause, name, number) for number in range(PAUSES)]
    failures = [(at, check.exception()) for at, check in enumerate(checks) if check.exception()]
    assert not failures, failures
