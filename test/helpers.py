"""What the scripts share. This isn't a test itself."""
import contextlib
import http.cookiejar
import json
import os
import subprocess
import time
import urllib.request

URL = os.environ["URL"]
EMAIL, PASSWORD = "admin@example.com", "a-long-test-password"
MAX_PLAN_SECONDS = 2  # with room to spare for a slow machine

opener = urllib.request.build_opener(
    urllib.request.ProxyHandler({}),
    urllib.request.HTTPCookieProcessor(http.cookiejar.CookieJar()),
)


def call(name, **arguments):
    headers = {"content-type": "application/json", "origin": URL}
    request = urllib.request.Request(f"{URL}/_calls/{name}", json.dumps(arguments).encode(), headers)
    with opener.open(request, timeout=30) as reply:
        return json.loads(reply.read() or "null")


def wait_for_server():
    for _ in range(300):
        with contextlib.suppress(OSError):
            return opener.open(f"{URL}/healthz", timeout=5).close()
        time.sleep(0.1)
    raise SystemExit("The server didn't start.")


def set_up_show(wanted, bunches):
    """`wanted` has each class's size and mix, and `bunches` has varieties and their counts."""
    show_id = call("shows/add", details={"title": "Big", "date": "2027-06-19", "venue": ""})
    for number, (stems, mix) in enumerate(wanted, 1):
        requirement = {"stems": stems, "stage": "perfect", "mix": mix}
        details = {"number": number, "title": "Cup", "requirement": requirement}
        call("classes/add", show_id=show_id, details=details)
    classes = call("classes/list", show_id=show_id)
    call("classes/set_status", seen=classes, status="open")

    for name, count in bunches:
        call("stems/add", show_id=show_id, variety=name, color="red", stage="perfect", count=count)
    for listed in classes:
        call("ranking/add", class_id=listed["id"])
    return show_id


def check_plan(show_id):
    started = time.monotonic()
    morning = call("vases/morning", show_id=show_id)
    seconds = time.monotonic() - started
    placed = [stem["number"] for vase in morning["proposals"] for stem in vase["stems"]]
    spare = [stem["number"] for stem in morning["spare"]]
    print(f"{len(placed)} stems placed in {seconds * 1000:.0f} ms")
    assert placed and sorted(placed + spare) == list(range(1, 501))
    assert seconds < MAX_PLAN_SECONDS
    check_cards(morning["proposals"])


def check_cards(proposals):
    """A card asks for at least the stems that its class and the higher vases lack in all."""
    placed = 0
    for vase in proposals:
        if not vase["stems"]:
            wanted = vase["class"]["details"]["requirement"]["stems"]
            assert max(1, placed + wanted - 500) <= vase["shortfall"]["missing"] <= wanted
        placed += len(vase["stems"])


def in_brief(line):
    return line | {moves: [stem["number"] for stem in line[moves]] for moves in ["take_out", "put_in"]}


def confirm_notice(show_id):
    notice = call("replanning/notice", show_id=show_id)
    seen = notice | {"changes": [in_brief(line) for line in notice["changes"]]}
    call("replanning/confirm", show_id=show_id, seen=seen)
    assert call("replanning/notice", show_id=show_id) == {"changes": [], "check": "nothing"}


@contextlib.contextmanager
def signed_in_to_server():
    settings = {"ADMIN_EMAIL": EMAIL, "ADMIN_PASSWORD": PASSWORD, "SMTP": "log"}
    server = subprocess.Popen([os.environ["PROGRAM"]], env=os.environ | settings, stderr=subprocess.DEVNULL)
    try:
        wait_for_server()
        call("account/sign_in", email=EMAIL, password=PASSWORD)
        yield
    finally:
        server.terminate()
        server.wait()
