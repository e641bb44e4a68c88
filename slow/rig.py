"""What the scripts here share. Each takes the built receiver and sender as its two arguments."""
import contextlib, os, socket, subprocess, sys

RECEIVER, SENDER = map(os.path.abspath, sys.argv[1:3])


def chainage(index):
    return f"{index // 4}.{index % 4 * 250:03}"


def write_survey(path, count):
    with open(path, "w") as file:
        file.write("chainage_m,gauge_mm,cant_mm\n")
        file.writelines(f"{chainage(index)},1435.000,2.000\n" for index in range(count))


def local_socket(timeout=None):
    made = socket.socket(socket.AF_INET, socket.SOCK_DGRAM)
    made.bind(("127.0.0.1", 0))
    made.settimeout(timeout)
    return made


@contextlib.contextmanager
def receiver_in(folder):
    """Gives a receiver and its port. It has to last until the end, and then stop cleanly."""
    with local_socket() as free:
        port = free.getsockname()[1]
    command = [RECEIVER, "--listen", f"127.0.0.1:{port}", "--data", "data", "--records", "records"]
    with open(f"{folder}/log", "w") as log:
        receiver = subprocess.Popen(command, cwd=folder, stdout=subprocess.PIPE, stderr=log, text=True)
    try:
        assert receiver.stdout.readline().startswith("listening on")
        yield receiver, port
        assert receiver.poll() is None, f"the receiver ended with {receiver.returncode}"
        receiver.terminate()
        assert receiver.wait(30) == 0
    finally:
        receiver.kill()


def start_sender(file, port, *options):
    return subprocess.Popen([SENDER, file, "--to", f"127.0.0.1:{port}", *options], stdout=subprocess.PIPE, text=True)


def finish(sender):
    """Returns its exit code and its output."""
    try:
        output = sender.communicate(timeout=300)[0]
    finally:
        sender.kill()
    return sender.returncode, output
