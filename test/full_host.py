"""The host at every limit, for the scripts that test the largest sizes and the most memory."""
from harness import LINE, Client, in_parallel, single_ids

MAX_NAMESPACES = 100_000
FULL_MAPS = 1_000  # namespaces with two maps of 340 lines, which is all that a host may hold
HOST = "h" * 255
NAMESPACES = f"/hosts/{HOST}/namespaces"
TREE = f"/hosts/{HOST}/tree"
EVERY_ID = {"pool_start": 0, "pool_length": 2**32}

# These 340 lines take 4,095 bytes as text, and reach the highest id that's allowed.
RANGES = [(2**32 - 11, 10), (10_000, 1)] + [(start, 1) for start in range(1_337, 999, -1)]
LONGEST = [{"inside": start, "outside": start, "length": length} for start, length in RANGES]

FULL_BODY = [LINE] * 1_820  # as many as fit in a request


def name_of(number):
    return f"{number:06}".ljust(255, "x")


def register(client, number):
    client.call(201, "POST", NAMESPACES, {"name": name_of(number), "parent": name_of(0)})


# The rest is for slow/, and takes the host to all of its limits at once.

VAULT = "v" * 255  # It's isolated and has the ids 0 to 9, so a rejection can hold its name.
TEN_LINES = single_ids(10)
FILLED = range(1, MAX_NAMESPACES - 3)  # the numbers that `fill` is called for
LARGEST_HISTORY = f"{NAMESPACES}/{name_of(1)}/rejections"


# No two of the host's short lines touch, and they're far from sorted.
def scattered(map_number):
    places = [(map_number * 10 + i) * 1_000_003 % 2_000_000 for i in range(10)]
    return [line | {"outside": 20_000 + 2_000 * at} for line, at in zip(TEN_LINES, places)]


def fill(client, number, long_rejection=FULL_BODY):
    register(client, number)
    path, is_long = f"{NAMESPACES}/{name_of(number)}", number <= FULL_MAPS
    rejected = long_rejection if number <= 1_000 else TEN_LINES

    # The first namespace has the largest history, in place of the next 99 namespaces' rejections.
    for _ in range(100 if number == 1 else int(number > 100)):
        reply = client.call(422, "PUT", f"{path}/uid_map", {"lines": rejected})
        assert reply["recorded"] and (number <= 1_000 or reply["sibling"] == VAULT)
    for at, kind in enumerate(["uid_map", "gid_map"]):
        lines = LONGEST if is_long else scattered(2 * number + at)
        client.call(200, "PUT", f"{path}/{kind}", {"lines": lines})


def add_isolated(client, name, parent):
    client.call(201, "POST", NAMESPACES, {"name": name, "parent": parent, "isolated": True})
    return f"{NAMESPACES}/{name}"


# The namespace "last" is left without maps.
def fill_host(key):
    host = Client(key)
    for name, parent, length in [(name_of(0), "root", 2**32 - 1), (VAULT, name_of(0), 10)]:
        path = add_isolated(host, name, parent)
        host.call(200, "POST", f"{path}/allocation", EVERY_ID | {"length": length})
    add_isolated(host, "last", name_of(0))
    in_parallel(key, FILLED, fill)


def ask_for_too_much(client, _):
    reply = client.call(409, "POST", f"{NAMESPACES}/last/allocation", EVERY_ID | {"length": 2**31})
    assert reply["error"] == "no_free_range"
