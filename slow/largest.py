#!/usr/bin/env python3
"""Sends each route the costliest plans that the limits allow, and prints how long it takes.

Each has 1,000 shelves, and 5,000 planters in one stack, so that every pair has to be compared in
full. One is a plain nest. In another, each planter of the nest has four covers, which need air
over all that's inside them. Each is tried centred, and with every nested planter off centre. The
last is one tub with 4,999 pots side by side. They take a few minutes each to build.
Usage: PROGRAM=tmp/main PORT=8099 slow/largest.py [PLAN...]
"""
import contextlib, http.client, json, os, subprocess, sys, tempfile, time

SHELVES, PIECES, PER_STACK = 1000, 5000, 100
SHELF = dict(width_mm=100_000, depth_mm=100_000, headroom_mm=100_000, limit_g=10**9)
LOGIN = dict(name="mira", password="a long password")

connection = http.client.HTTPConnection("127.0.0.1", int(os.environ["PORT"]))
headers = {"content-type": "application/json"}
versions = {}


def report(started, title):
    print(f"{(time.monotonic() - started) * 1000:5.0f} ms  {title}", flush=True)


def call(method, path, body=None, status=200, title=None):
    started = time.monotonic()
    connection.request(method, path, body and json.dumps(body), headers)
    reply = connection.getresponse()
    data = reply.read()
    if title:
        report(started, title)
    assert reply.status == status, (method, path, reply.status, data)
    result = json.loads(data)
    if "piece" in result:
        versions[result["piece"]["id"]] = result["piece"]["version"]
    return result


def edit(method, piece, part="", body=None, **options):
    return call(method, f"/pieces/{piece}{part}?version={versions[piece]}", body, **options)


def on_shelf(number):
    return dict(on="shelf", shelf=number, x_mm=50_000, y_mm=50_000)


def on(piece, joint, **offsets):
    return dict(on="piece", piece=piece, joint=joint, **offsets)


def details(width, height, wall):
    shape = dict(rim_mm=width, base_mm=width, height_mm=height, wall_mm=wall)
    return dict(label="\U0001fab4" * 100, planter=dict(shape, weight_g=200_000, limit_g=10**9))


# A stack is a list of levels, from the outside in. Each is a nested planter, and then its covers.
def plain_nest():
    return [[details(40_000 - 6 * i, 20_000, 1)] for i in range(PIECES)]


def covered_nest():
    levels = []
    for i in range(PIECES // 5):
        width, height = 40_000 - 33 * i, 70_000 - 65 * i
        covers = [(-9, 9), (-3, 3), (-1, 1), (1, 1)]  # how much wider each is, and its wall
        levels.append(
            [details(width, 20_000, 9)]
            + [details(width + wider, height + 10 * n, wall) for n, (wider, wall) in enumerate(covers)]
        )
    return levels


# Each of these returns the ids in loading order.
def build_nest(levels, **offsets):
    ids = [[call("POST", "/pieces", each, 201)["piece"]["id"] for each in level] for level in levels]
    nest = [level[0] for level in ids]

    # Short stacks on their own shelves are quicker to check, so they're joined last.
    per_stack = PER_STACK // len(ids[0])
    for i, (piece, *covers) in enumerate(ids):
        if i % per_stack == 0:
            call("PUT", f"/shelves/{1 + i // per_stack}", SHELF)
            edit("PUT", piece, "/placement", on_shelf(1 + i // per_stack))
        else:
            edit("PUT", piece, "/placement", on(nest[i - 1], "nested", **offsets))
        for cover in covers:
            edit("PUT", cover, "/placement", on(piece, "rim_to_rim"))
    for number in range(1, SHELVES + 1):
        call("PUT", f"/shelves/{number}", SHELF)
    for i in range(per_stack, len(nest), per_stack):
        edit("PUT", nest[i], "/placement", on(nest[i - 1], "nested", **offsets))
    return nest + [cover for level in reversed(ids) for cover in level[1:]]


def build_tub():
    widths = [40_000] + [100] * (PIECES - 1)
    tub, *pots = [call("POST", "/pieces", details(each, 100, 1), 201)["piece"]["id"] for each in widths]
    for number in range(1, SHELVES + 1):
        call("PUT", f"/shelves/{number}", SHELF)
    edit("PUT", tub, "/placement", on_shelf(1))
    for i, pot in enumerate(pots):
        edit("PUT", pot, "/placement", on(tub, "nested", dx_mm=i % 70 * 100, dy_mm=i // 70 * 100))
    return [tub] + pots


def try_each_route(ids):
    assert len(call("GET", "/plan", title="read the plan")["placed"]) == PIECES
    order = call("GET", "/loading-order", title="read the loading order")
    assert [step["piece"]["id"] for step in order["steps"]] == ids
    bottom = call("GET", f"/pieces/{ids[0]}", title="read a piece")
    assert bottom["position"]["carried_g"] == (PIECES - 1) * 200_000
    call("POST", "/pieces", details(100, 100, 1), 409, title="add one too many")
    edit("DELETE", ids[-1], title="remove the top piece")
    like_bottom = dict(label=bottom["label"], planter=bottom["planter"])
    spare = call("POST", "/pieces", like_bottom, 201, title="add a piece")["piece"]["id"]
    swapped = edit("POST", ids[0], "/swap", dict(spare=spare, spare_version=1), title="swap the bottom piece")
    assert swapped["piece"]["position"]["carried_g"] == (PIECES - 2) * 200_000
    ids = [spare] + ids[1:]
    edit("PATCH", ids[0], body=dict(label="Bottom"), title="change a piece")
    edit("PUT", ids[0], "/placement", on_shelf(2), title="move the stack")
    edit("PUT", ids[0], "/loaded", title="mark a piece")
    edit("DELETE", ids[0], "/loaded", title="take the mark back")
    call("PUT", "/shelves/2", dict(SHELF, gap_mm=10), title="change a shelf")
    call("DELETE", "/shelves/1", title="remove a shelf")
    fallen = edit("DELETE", ids[0], "/placement", title="unplace the bottom piece")["lost_support"]
    assert fallen == sorted(ids[1:-1])


@contextlib.contextmanager
def server(folder):
    settings = dict(DATA=folder, MASTER_NAME=LOGIN["name"], MASTER_PASSWORD=LOGIN["password"])
    started = time.monotonic()
    process = subprocess.Popen(
        [os.environ["PROGRAM"]],
        env=os.environ | settings,
        stdout=subprocess.PIPE,
        stderr=subprocess.DEVNULL,
    )
    try:
        process.stdout.readline()  # It prints a line once it's listening.
        report(started, "start")
        yield
    finally:
        connection.close()
        process.terminate()
        process.wait()


PLANS = {
    "plain nest": lambda: build_nest(plain_nest()),
    "covered nest": lambda: build_nest(covered_nest()),
    "plain nest, off centre": lambda: build_nest(plain_nest(), dx_mm=1, dy_mm=-1),
    "covered nest, off centre": lambda: build_nest(covered_nest(), dx_mm=1, dy_mm=-1),
    "full tub": build_tub,
}

for name in sys.argv[1:] or PLANS:
    print(name)
    with tempfile.TemporaryDirectory() as folder:
        with server(folder):
            headers["authorization"] = "Bearer " + call("POST", "/login", LOGIN)["token"]
            ids = PLANS[name]()
        with server(folder):
            try_each_route(ids)
