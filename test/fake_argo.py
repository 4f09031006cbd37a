"""A made-up Argo archive on the loopback address, for the scripts that run the built program, and the example."""
import contextlib
import http.server
import os
import struct
import subprocess
import threading

INDEX = "/ar_index_global_prof.txt"
INDEX_HEADER = "# Title : made up\nfile,date,latitude,longitude,ocean,profiler_type,institution,date_update\n"
SHIP_HEADER = "station,time,latitude,longitude,pressure,temperature,salinity\n"


def words(*numbers):
    return struct.pack(f">{len(numbers)}I", *numbers)


def padded(data):
    return data + bytes(-len(data) % 4)


def counted(text):
    return words(len(text)) + padded(text.encode())


def profile_file(probe, cycle, mode, longitude, levels, day=5):
    """A dive at 30°S at noon on a day of March 2024. A level is (pressure, temperature, salinity, flags for the three)."""
    variables = [
        ("PLATFORM_NUMBER", [0, 2], 2, f"{probe:<8}".encode()),
        ("CYCLE_NUMBER", [0], 4, words(cycle)),
        ("DIRECTION", [0], 2, b"A"),
        ("DATA_MODE", [0], 2, mode.encode()),
        ("JULD", [0], 6, struct.pack(">d", 27087.5 + day)),
        ("JULD_QC", [0], 2, b"1"),
        ("LATITUDE", [0], 6, struct.pack(">d", -30)),
        ("LONGITUDE", [0], 6, struct.pack(">d", longitude)),
        ("POSITION_QC", [0], 2, b"1"),
    ]
    used, unused = ("", "_ADJUSTED") if mode == "R" else ("_ADJUSTED", "")
    for at, name in enumerate(["PRES", "TEMP", "PSAL"]):
        variables += [
            (name + used, [0, 1], 5, b"".join(struct.pack(">f", level[at]) for level in levels)),
            (name + used + "_QC", [0, 1], 2, "".join(level[3][at] for level in levels).encode()),
            (name + unused, [0, 1], 5, struct.pack(">f", 99999) * len(levels)),
            (name + unused + "_QC", [0, 1], 2, b" " * len(levels)),
        ]
    variables.append(("HISTORY_STEP", [3, 0, 2], 2, b""))

    def header(start):
        out = b"CDF\1" + words(0, 10, 4)
        for name, length in [("N_PROF", 1), ("N_LEVELS", len(levels)), ("STRING8", 8), ("N_HISTORY", 0)]:
            out += counted(name) + words(length)
        out += words(12, 1) + counted("title") + words(2) + counted("Argo float vertical profile")
        out += words(11, len(variables))
        for name, dimensions, kind, data in variables:
            out += counted(name) + words(len(dimensions), *dimensions, 0, 0, kind, len(padded(data)), start)
            start += len(padded(data))
        return out

    return header(len(header(0))) + b"".join(padded(data) for *_, data in variables)


def path_of(letter, probe, cycle):
    return f"aoml/{probe}/profiles/{letter}{probe}_{cycle:03}.nc"


def index_line(path, longitude, year=2024, day=5):
    return f"{path},{year}03{day:02}120000,-30.000,{longitude},P,846,AO,20240306000000\n"


def send(call, body, headers=(), status=200):
    call.send_response(status)
    for header in headers:
        call.send_header(*header)
    call.end_headers()
    call.wfile.write(body)


@contextlib.contextmanager
def serve(files):
    """Serves these files, each of which is bytes, or a function that answers the call.

    Yields the archive's address, and a list that gets the path and query of each GET.
    """
    requests = []

    class Archive(http.server.BaseHTTPRequestHandler):
        def do_GET(self):
            requests.append(self.path)
            file = files.get(self.path.partition("?")[0])
            if file is None:
                self.send_error(404)
            elif callable(file):
                file(self)
            else:
                send(self, file, [("Content-Length", len(file))])

        def log_message(self, *_):
            pass

    with http.server.ThreadingHTTPServer(("127.0.0.1", 0), Archive) as server:
        threading.Thread(target=server.serve_forever, daemon=True).start()
        try:
            yield f"http://127.0.0.1:{server.server_port}", requests
        finally:
            server.shutdown()


def run(ship, files, options=(), ship_header=SHIP_HEADER, url_ending=""):
    """Runs the program against an archive of these files. The result also has the archive's `requests`."""
    with open("ship.csv", "w") as out:
        out.write(ship_header + ship)
    with serve(files) as (url, requests):
        command = [os.environ["PROGRAM"], "ship.csv", "--archive", url + url_ending, *options]
        result = subprocess.run(command, capture_output=True, text=True, timeout=120)
    result.requests = requests
    return result


def tables(report):
    """Returns the rows of the offsets, the pairings and the rejections, each as a list of words."""
    return [[line.split() for line in section.splitlines()[2:]] for section in report.split("\n\n")[1:]]
