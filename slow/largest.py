#!/usr/bin/env python3
"""Sends each route the costliest plan that the limits allow, and prints how long it takes.

That's 1,000 shelves, and 5,000 planters nested in one stack, so that every pair has to be compared
in full. It takes a few minutes to build. Usage: PROGRAM=tmp/main PORT=8099 slow/largest.py
"""
import contextlib, http.client, json, os, subprocess, tempfile, time

SHELVES, PIECES, PER_STACK = 1000, 5000, 100
SHELF = dict(width_mm=100_000, depth_mm=100_000, headroom_mm=100_000, limit_g=10**9)
LOGIN = dict(name="mira", password="a long password")

connection = http.client.HTTPConnection("127.0.0.1", int(os.environ["PORT"]))
headers = {"content-type": "application/json"}
versions = {}


def report(started, title):
    print(f"{(time.monotonic() - started) * 1000:5.0f} ms  {title}", flush=True)


def call(method, path, body=None, status=200, title=None):
    started = time.monotonic()
    connection.request(method, path, body and json.dumps(body), headers)
    reply = connection.getresponse()
    data = reply.read()
    if title:
        report(started, title)
    assert reply.status == status, (method, path, reply.status, data)
    result = json.loads(data)
    if "piece" in result:
        versions[result["piece"]["id"]] = result["piece"]["version"]
    return result


def edit(method, piece, part="", body=None, **options):
    return call(method, f"/pieces/{piece}{part}?version={versions[piece]}", body, **options)


def on_shelf(number):
    return dict(on="shelf", shelf=number, x_mm=50_000, y_mm=50_000)


def nested_in(piece):
    return dict(on="piece", piece=piece, joint="nested")


def details(index):
    width = 20_000 - 3 * index
    shape = dict(rim_mm=width, base_mm=width, height_mm=20_000, wall_mm=1)
    return dict(label="\U0001fab4" * 100, planter=dict(shape, weight_g=200_000, limit_g=10**9))


def build_plan():
    headers["authorization"] = "Bearer " + call("POST", "/login", LOGIN)["token"]
    ids = [call("POST", "/pieces", details(i), 201)["piece"]["id"] for i in range(PIECES)]

    # Short stacks on their own shelves are quicker to check, so they're joined last.
    for i, piece in enumerate(ids):
        if i % PER_STACK == 0:
            call("PUT", f"/shelves/{1 + i // PER_STACK}", SHELF)
            edit("PUT", piece, "/placement", on_shelf(1 + i // PER_STACK))
        else:
            edit("PUT", piece, "/placement", nested_in(ids[i - 1]))
    for number in range(1, SHELVES + 1):
        call("PUT", f"/shelves/{number}", SHELF)
    for i in range(PER_STACK, PIECES, PER_STACK):
        edit("PUT", ids[i], "/placement", nested_in(ids[i - 1]))
    return ids


def try_each_route(ids):
    assert len(call("GET", "/plan", title="read the plan")["placed"]) == PIECES
    order = call("GET", "/loading-order", title="read the loading order")
    assert [step["piece"]["id"] for step in order["steps"]] == ids
    bottom = call("GET", f"/pieces/{ids[0]}", title="read a piece")
    assert bottom["position"]["carried_g"] == (PIECES - 1) * 200_000
    call("POST", "/pieces", details(0), 409, title="add one too many")
    edit("DELETE", ids[-1], title="remove the top piece")
    call("POST", "/pieces", details(0), 201, title="add a piece")
    edit("PATCH", ids[0], body=dict(label="Bottom"), title="change a piece")
    edit("PUT", ids[0], "/placement", on_shelf(2), title="move the stack")
    edit("PUT", ids[0], "/loaded", title="mark a piece")
    edit("DELETE", ids[0], "/loaded", title="take the mark back")
    call("PUT", "/shelves/2", dict(SHELF, gap_mm=10), title="change a shelf")
    call("DELETE", "/shelves/1", title="remove a shelf")
    fallen = edit("DELETE", ids[0], "/placement", title="unplace the bottom piece")["lost_support"]
    assert fallen == ids[1:-1]


@contextlib.contextmanager
def server(folder):
    settings = dict(DATA=folder, MASTER_NAME=LOGIN["name"], MASTER_PASSWORD=LOGIN["password"])
    started = time.monotonic()
    process = subprocess.Popen(
        [os.environ["PROGRAM"]],
        env=os.environ | settings,
        stdout=subprocess.PIPE,
        stderr=subprocess.DEVNULL,
    )
    try:
        process.stdout.readline()  # It prints a line once it's listening.
        report(started, "start")
        yield
    finally:
        connection.close()
        process.terminate()
        process.wait()


with tempfile.TemporaryDirectory() as folder:
    with server(folder):
        ids = build_plan()
    with server(folder):
        try_each_route(ids)
