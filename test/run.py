#!/usr/bin/env python3
# Tries the built server over real UDP, with a client that shares no code with it: random queries
# against a plain model, a flood of damaged datagrams, reloads, the largest datagram and file,
# what a file that's refused can cost, senders' addresses and the fullest registry.
import contextlib
import os
import pathlib
import random
import signal
import socket
import string
import subprocess
import sys
import time

COMMAND = [os.environ["PROGRAM"], "--listen", "127.0.0.1:0", "--links", "home.links"]
MAX_LINKS_SIZE = 4 << 20
MAX_FILE_SIZE = 32 << 20
ETAG, URI_PATH, URI_QUERY, BLOCK2, SIZE2 = 4, 11, 15, 23, 28
GET, POST, DELETE = 0x01, 0x02, 0x04
CREATED, DELETED, CHANGED, NO_ROOM = 0x41, 0x42, 0x44, 0xA3
CORE = "/.well-known/core"
rng = random.Random(1)


def save(text):
    with open("new.links", "w", encoding="utf-8") as file:
        file.write(text)
    os.rename("new.links", "home.links")


@contextlib.contextmanager
def server_and_process(text, stderr=None, command=COMMAND):
    save(text)
    process = subprocess.Popen(command, stdout=subprocess.PIPE, stderr=stderr)
    try:
        with socket.socket(socket.AF_INET, socket.SOCK_DGRAM) as client:
            client.connect(("127.0.0.1", int(process.stdout.readline().split(b":")[-1])))
            client.settimeout(2)
            yield client, process
        process.terminate()
        assert process.wait(10) == 0
    finally:
        process.kill()


@contextlib.contextmanager
def server(text):
    with server_and_process(text) as (client, _):
        yield client


def request(method, target, payload="", block2=None):
    """Returns a confirmable request with a random id and token, for a target such as /rd?ep=a."""
    path, _, query = target.partition("?")
    options = [(URI_PATH, part.encode()) for part in path.split("/")[1:]]
    options += [(URI_QUERY, part.encode()) for part in query.split("&") if part]
    if block2 is not None:
        options.append((BLOCK2, block2.to_bytes(3, "big")))

    out, previous = bytes([0x44, method]) + rng.randbytes(6), 0
    for option, value in options:
        out += bytes([(option - previous) << 4 | min(len(value), 13)])
        out += (bytes([len(value) - 13]) if len(value) >= 13 else b"") + value
        previous = option
    return out + (b"\xff" + payload.encode() if payload else b"")


def exchange(client, datagram):
    """Returns the reply with the same id and token, and asks again if there's none."""
    for _ in range(15):
        client.send(datagram)
        with contextlib.suppress(socket.timeout):
            while (reply := client.recv(2048))[2:8] != datagram[2:8]:
                pass
            return reply
    raise AssertionError("no reply")


def get_block(client, queries, number, exponent):
    target = f"{CORE}?{'&'.join(queries)}"
    reply = exchange(client, request(GET, target, block2=number << 4 | exponent))
    assert reply[:2] == b"\x64\x45", reply
    options, option, rest = {}, 0, reply[8:]
    while rest and rest[0] != 0xFF:
        option, end = option + (rest[0] >> 4), 1 + (rest[0] & 15)
        options[option], rest = rest[1:end], rest[end:]
    block = int.from_bytes(options[BLOCK2], "big")
    assert (block >> 4, block & 7) == (number, exponent)
    return options, rest[1:], bool(block & 8)


def get_all(client, queries, exponent):
    parts, tags, has_more = [], set(), True
    while has_more:
        options, payload, has_more = get_block(client, queries, len(parts), exponent)
        parts.append(payload)
        tags.add(options[ETAG])
    answer = b"".join(parts)
    assert len(tags) == 1 and int.from_bytes(options[SIZE2], "big") == len(answer)
    return answer.decode()


def wait_for_answer(client, answer):
    deadline = time.monotonic() + 10
    while get_all(client, [], 6) != answer:
        assert time.monotonic() < deadline, f"{answer} wasn't loaded"
        time.sleep(0.1)


def random_value():
    return "".join(rng.choices('aab ,;"\\é<', k=rng.randrange(4)))


def meets(address, attributes, query):
    name, wanted = query.split("=", 1)
    values = [value for key, value in [("href", address)] + attributes if key == name]
    if name == "rt":
        values += [word for value in values for word in value.split()]
    if wanted.endswith("*"):
        return any(value.startswith(wanted[:-1]) for value in values)
    return wanted in values


def written(address, attributes):
    escaped = [(key, value.replace("\\", "\\\\").replace('"', '\\"')) for key, value in attributes]
    return f"<{address}>" + "".join(f';{key}="{value}"' for key, value in escaped)


def check_against_model():
    names, text, links = ["rt", "title"], "", []
    for i in range(200):
        attributes = [(rng.choice(names), random_value()) for _ in range(rng.randrange(4))]
        text += f"@base <coap://d{i}/v1/old>\n{written('r', attributes)},\n"
        links.append((f"coap://d{i}/v1/r", attributes))

    with server(text) as client:
        for _ in range(400):
            choices = [f"{name}={random_value()}{end}" for name in names for end in ["", "*"]]
            queries = rng.sample(choices + ["href=coap://d1*"], rng.randrange(4))
            found = [written(*link) for link in links if all(meets(*link, q) for q in queries)]
            assert get_all(client, queries, rng.randrange(7)) == ",".join(found), queries


def check_flood_and_reload():
    with server("<coap://old/>") as client:
        for count in range(50_000):
            datagram = bytearray(request(GET, f"{CORE}?rt=a*&href=coap://old/", block2=0))
            datagram[rng.randrange(len(datagram))] = rng.randrange(256)
            client.send(datagram[: rng.randrange(80)])
            if count % 100 == 0:
                assert get_all(client, [], 0) == "<coap://old/>"
        client.send(bytes(60_000))

        save("<coap://new/>")
        wait_for_answer(client, "<coap://new/>")


def check_files_of_one_size_and_date():
    def copy_version(number, name):
        pathlib.Path(name).write_text(f"<coap://10.0.0.{number}/on>")
        os.utime(name, ns=(date, date))

    with server("<coap://10.0.0.1/on>") as client:
        date = os.stat("home.links").st_mtime_ns
        time.sleep(3)

        # On ext4, the second of these gets the inode that the first one freed.
        for number in [2, 3]:
            copy_version(number, "new.links")
            os.rename("new.links", "home.links")
        wait_for_answer(client, "<coap://10.0.0.3/on>")

        copy_version(4, "home.links")
        wait_for_answer(client, "<coap://10.0.0.4/on>")


def check_largest_datagram():
    with server("<coap://a/>") as client:
        # If the longer one were answered, its reply would come first.
        head = request(GET, CORE, block2=0) + b"\xff"
        too_long, longest = [head.ljust(size) for size in [1501, 1500]]
        client.settimeout(30)
        client.send(too_long)
        client.send(longest)
        reply = client.recv(2048)
        assert reply[2:8] == longest[2:8] and reply.endswith(b"\xff<coap://a/>"), reply


def check_largest_file():
    links = [f'<coap://d{i}/temp>;rt="temperature";title="Room {i}, {"x" * 35}"' for i in range(42_000)]
    text = ",".join(links)
    text += f",<coap://last/{'y' * (MAX_LINKS_SIZE - len(text) - 15)}>"
    assert len(text) == MAX_LINKS_SIZE

    with server(text) as client:
        for exponent in range(7):
            size = 16 << exponent
            last = MAX_LINKS_SIZE // size - 1
            for number in [0, rng.randrange(last), last]:
                _, payload, has_more = get_block(client, [], number, exponent)
                assert payload.decode() == text[number * size :][:size]
                assert has_more == (number < last)
        found = [link for link in links if link.startswith("<coap://d41")]
        assert get_all(client, ["rt=temp*"] * 31 + ["href=coap://d41*"], 6) == ",".join(found)

    save(text[:-1] + "y>")
    refused = subprocess.run(COMMAND, capture_output=True, timeout=30)
    assert refused.returncode == 2 and b"over 4194304 bytes" in refused.stderr, refused


def check_exit_codes():
    with server("<coap://a/>") as client:
        taken = f"127.0.0.1:{client.getpeername()[1]}"
        for listen, exit_code in [(taken, 1), ("127.0.0.1:port", 2)]:
            command = COMMAND[:2] + [listen] + COMMAND[3:]
            refused = subprocess.run(command, capture_output=True, timeout=30)
            assert refused.returncode == exit_code and not refused.stdout, refused


def peak_megabytes(process):
    with open(f"/proc/{process.pid}/status") as status:
        return next(int(line.split()[1]) for line in status if line.startswith("VmHWM")) >> 10


def check_refused_reload(text, reason, max_megabytes):
    with open("log", "wb") as log, server_and_process("<coap://old/>", log) as (client, process):
        assert get_all(client, [], 0) == "<coap://old/>"
        save(text)
        deadline = time.monotonic() + 30
        process.send_signal(signal.SIGHUP)
        while reason not in pathlib.Path("log").read_text():
            assert time.monotonic() < deadline, f"never logged: {reason}"
            time.sleep(0.05)
        assert get_all(client, [], 0) == "<coap://old/>"
        if sys.platform == "linux":
            assert peak_megabytes(process) <= max_megabytes, (text[-20:], peak_megabytes(process))


def check_cost_of_bad_files():
    too_large, long_base = "over 4194304 bytes", f"@base <coap://h/{'a' * 20_000}/>"
    check_refused_reload(long_base + "<x>" * 50_000, too_large, 40)
    check_refused_reload(long_base + "<x>" + ";anchor=x" * 50_000, too_large, 40)

    # These have the most links and the most attributes for their size.
    check_refused_reload("<a:>" * (MAX_FILE_SIZE // 4), too_large, 150)
    check_refused_reload("<a:>" + ";a" * (MAX_FILE_SIZE // 2 - 2), too_large, 300)

    # Resolving a path that has a dot takes memory for each of its segments.
    check_refused_reload("<a://h/.".ljust(MAX_FILE_SIZE - 1, "/") + ">", too_large, 150)

    # These links would fit, but resolving them all would take half an hour.
    slow = f"@base <a://h/{'./' * 1_000_000}>" + "<x>" * 400_000
    check_refused_reload(slow, "counted once for each address", 60)

    with server("<coap://a/>".ljust(MAX_FILE_SIZE)) as client:
        assert get_all(client, [], 0) == "<coap://a/>"
    check_refused_reload("<coap://a/>".ljust(MAX_FILE_SIZE + 1), "large", 60)


def check_cost_of_long_addresses():
    places = ["<a://h/PATH>", "<a:>;anchor=a://h/PATH", "@base <a://h/PATH> <x>"]
    places.append("@base <a://h/PATH/> <PATH>")
    for place in places:
        for segment in ["/", "/a", "/a/%2e%2e"]:
            for size in [MAX_LINKS_SIZE, MAX_FILE_SIZE]:
                path = segment * ((size - 50) // place.count("PATH") // len(segment))
                text = place.replace("PATH", "." + path) + " broken"
                check_refused_reload(text, "last good value is kept", 150)


def change(client, method, target, payload=""):
    return exchange(client, request(method, target, payload))[1]


def check_senders_on_ipv6():
    try:
        with socket.socket(socket.AF_INET6, socket.SOCK_DGRAM) as probe:
            probe.bind(("::1", 0))
    except OSError:
        print("IPv6 senders weren't tried, since this machine has no IPv6")
        return

    for host, in_base in [("::1", "[::1]"), ("::ffff:127.0.0.1", "127.0.0.1")]:
        command = COMMAND[:2] + [f"[{host}]:0"] + COMMAND[3:]
        with server_and_process("", command=command) as (client, _):
            with socket.socket(socket.AF_INET6, socket.SOCK_DGRAM) as device:
                device.connect((host, client.getpeername()[1]))
                device.settimeout(2)
                assert change(device, POST, "/rd?ep=a", "<on>") == CREATED
                port = device.getsockname()[1]
                assert get_all(device, [], 6) == f'<coap://{in_base}:{port}/on>;ep="a"'


def check_damaged_changes():
    with server("") as client:
        assert change(client, POST, "/rd?ep=kept", "<a:>") == CREATED
        samples = [
            request(POST, "/rd?ep=lamp&lt=1&base=coap://h/v1/", '<on>;anchor="..";t="\\""'),
            request(POST, '/rd?ep=lamp&room=Küche "1"&anchor=coap://h/', "<a>;room,<b>"),
            request(POST, "/rd/lamp?lt=60&base=coap://[::1]:1"),
            request(DELETE, "/rd/lamp"),
        ]
        for count in range(50_000):
            datagram = bytearray(rng.choice(samples))
            datagram[rng.randrange(len(datagram))] = rng.randrange(256)
            client.send(datagram)
            if count % 100 == 99:
                assert get_all(client, ["ep=kept"], 6) == '<a:>;ep="kept"'


def check_most_registrations():
    with server("<coap://hub/clock>;rt=time") as client:
        for i in range(10_000):
            assert change(client, POST, f"/rd?ep=d{i}&base=coap://h", "</a>") == CREATED
        assert change(client, POST, "/rd?ep=extra&base=coap://h", "</a>") == NO_ROOM
        assert change(client, POST, "/rd?ep=d7&base=coap://h", "</b>") == CREATED
        assert get_all(client, ["href=coap://h/b"], 6) == '<coap://h/b>;ep="d7"'
        assert change(client, DELETE, "/rd/d0") == DELETED
        assert change(client, POST, "/rd?ep=extra&base=coap://h", "</a>") == CREATED


def check_room_for_labels():
    with server("<coap://hub/date>;rt=time") as client:
        label, links = "&note=" + "x" * 200, ",".join(["</a>"] * 100)
        for i in range(181):
            assert change(client, POST, f"/rd?ep=d{i:03}&base=coap://h{label}", links) == CREATED
        assert change(client, POST, f"/rd?ep=d181&base=coap://h{label}", links) == NO_ROOM
        assert change(client, POST, "/rd?ep=d181&base=coap://h", links) == CREATED


def check_most_labels():
    # Half labels and half links is about the most that one datagram can stand for.
    names = [first + second for first in "abcdfg" for second in string.ascii_lowercase][:148]
    target = "/rd?ep=a&base=coap://h" + "".join(f"&{name}=x" for name in names)
    datagram = request(POST, target, "<>" * 364)
    assert len(datagram) == 1500
    link = written("coap://h", [(name, "x") for name in names] + [("ep", "a")])

    with server("") as client:
        assert exchange(client, datagram)[1] == CREATED
        assert change(client, POST, "/rd/a") == CHANGED
        assert get_all(client, [f"{names[-1]}=x"], 6) == ",".join([link] * 364)


def check_full_registry_beside_full_file():
    text = ",".join(f"<coap://d{i}/temp>;rt={'x' * 70}" for i in range(42_000))
    text = text.ljust(MAX_LINKS_SIZE, "x")
    values = {f"d{i:04}": "y" * 380 for i in range(10_000)}

    def registered():
        return ",".join(f'<coap://h/a>;t={value};ep="{name}"' for name, value in values.items())

    spare = MAX_LINKS_SIZE - len(registered())
    for i, name in enumerate(values):
        values[name] += "y" * (spare // 10_000 + (i < spare % 10_000))
    whole = f"{text},{registered()}"
    assert len(whole) == 2 * MAX_LINKS_SIZE + 1

    with server(text) as client:
        started = time.monotonic()
        for name, value in reversed(values.items()):
            assert change(client, POST, f"/rd?ep={name}&base=coap://h", f"<a>;t={value}") == CREATED
        assert time.monotonic() - started < 20

        assert change(client, POST, "/rd/d0007?base=coap://hh&lt=1") == NO_ROOM
        assert change(client, POST, "/rd/d0008") == CHANGED
        time.sleep(1.1)
        for exponent in range(7):
            size = 16 << exponent
            last = len(whole) // size
            for number in [0, last // 2, rng.randrange(last // 2, last), last]:
                options, payload, has_more = get_block(client, [], number, exponent)
                assert payload.decode() == whole[number * size :][:size]
                assert has_more == (number < last)
                assert int.from_bytes(options[SIZE2], "big") == len(whole)


check_against_model()
check_flood_and_reload()
check_files_of_one_size_and_date()
check_largest_datagram()
check_largest_file()
check_exit_codes()
check_cost_of_bad_files()
check_cost_of_long_addresses()
check_senders_on_ipv6()
check_damaged_changes()
check_most_registrations()
check_room_for_labels()
check_most_labels()
check_full_registry_beside_full_file()
