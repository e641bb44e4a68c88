#!/usr/bin/env python3
"""Fills a run in a data folder from before skipped rows.

older_data.tar.xz is that version's folder. Its sender had sent the file below, and packets 100 to 150 never arrived.
"""
import os, subprocess, tarfile

RUN = "run-05817af10c5e6925"
ADDRESS = f"127.0.0.1:{os.environ['PORT']}"
CHAINAGES = [f"{index / 4:.3f}" for index in range(30_000)]

with tarfile.open(os.path.join(os.path.dirname(__file__), "older_data.tar.xz")) as archive:
    archive.extractall()
with open("in.csv", "w") as file:
    file.write("chainage_m,gauge_mm,cant_mm\n")
    file.writelines(f"{chainage},1435.000,2.000\n" for chainage in CHAINAGES)

command = [os.environ["PROGRAM"], "--listen", ADDRESS, "--data", "data", "--records", "records"]
with subprocess.Popen(command, stdout=subprocess.PIPE, text=True) as receiver:
    try:
        assert receiver.stdout.readline().startswith("listening on")
        command = [os.path.join(os.environ["BIN"], "sender"), "in.csv", "--to", ADDRESS, "--fill", RUN]
        output = subprocess.run(command, check=True, stdout=subprocess.PIPE, text=True, timeout=60).stdout
    finally:
        receiver.kill()

assert output == f"{RUN}: filling 2550 of 30000 samples\n{RUN}: 30000 of 30000 samples were recorded\n", output
with open(f"records/{RUN}.csv") as record:
    samples = [f"sample,{chainage},,1435.000,2.000,\n" for chainage in CHAINAGES]
    assert record.readlines()[1:] == ["measured,0.000,7499.750,,,\n"] + samples
