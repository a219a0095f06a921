#!/usr/bin/env python3
"""Fits and closes the largest page, full of the longest notices, on the built server. It does that
once by hand, and once by a plan for 150 notices, which has to come within two seconds. It
undoes a plan for those too."""
import datetime
import http.cookiejar
import json
import os
import re
import subprocess
import time
import timeit
import urllib.error
import urllib.request

URL = os.environ["URL"]
NOTICES, PASSAGES, WORDS_IN_A_PASSAGE, WORDS = 30, 12, 10, 250


def new_browser():
    cookies = urllib.request.HTTPCookieProcessor(http.cookiejar.CookieJar())
    return urllib.request.build_opener(urllib.request.ProxyHandler({}), cookies)


browser = new_browser()


def call(name, by=browser, /, **arguments):
    headers = {"content-type": "application/json", "origin": URL}
    request = urllib.request.Request(f"{URL}/_calls/{name}", json.dumps(arguments).encode(), headers)
    with by.open(request, timeout=30) as reply:
        return json.loads(reply.read() or "null")


def wait_for_server():
    for _ in range(300):
        try:
            return browser.open(f"{URL}/healthz", timeout=5).close()
        except OSError:
            time.sleep(0.1)
    raise SystemExit("the server didn't start")


def word(at):
    """Each passage begins a sentence, and is followed by a comma that has to go with it."""
    return f"N{at:03}" + {4: ".", WORDS_IN_A_PASSAGE - 1: ",", 19: "."}.get(at % 20, "s")


def longest_wording(number):
    words = [word(at) for at in range(WORDS)]
    offers = []
    for start in range(0, PASSAGES * 20, 20):
        first = start + sum(not it.endswith("s") for it in words[:start])  # A stop is a token too.
        quote = " ".join(words[start : start + WORDS_IN_A_PASSAGE]).rstrip(",")
        last = first + WORDS_IN_A_PASSAGE
        offers.append({"first": first, "last": last, "quote": quote, "marked": "by_words_3"})
    text = " ".join(words) + "!"
    assert len(text) == 1500
    return {"section": "deaths", "heading": f"Notice {number}", "text": text, "offers": offers}


def expect_refusal(words, name, **arguments):
    try:
        call(name, **arguments)
    except urllib.error.HTTPError as refusal:
        assert words in refusal.read().decode(), name
    else:
        raise SystemExit(f"{name} wasn't refused")


def fit_and_close():
    call("account/sign_in", email="admin@example.com", password="a-long-password")
    day = datetime.date.today() + datetime.timedelta(days=7)
    edition = call("editions/open", date=str(day), size={"columns": 5, "depth": 200})
    versions = []
    for number in range(NOTICES):
        submission = {"wording": longest_wording(number), "contact_name": "Ann", "phone": ""}
        notice = call("notices/send", notice={"submission": submission, "edition_id": edition})
        versions.append({"id": notice, "revision": 1, "stage": "waiting"})

    call("desk/lay_out", edition_id=edition, seen=versions)
    proof = call("closing/page_proof", edition_id=edition)
    expect_refusal("lines over", "closing/close", edition_id=edition, seen=proof)

    # The server works out the whole proposal before it can tell that this one isn't it.
    expect_refusal("has changed", "cuts/accept", edition_id=edition, column=0, seen=[])
    for version in versions:
        call("cuts/choose", seen={**version, "stage": "on_page"}, cuts=PASSAGES)

    proof = call("closing/page_proof", edition_id=edition)
    call("closing/close", edition_id=edition, seen=proof)
    assert call("closing/page_proof", edition_id=edition) == {**proof, "is_closed": True}
    kept = [word(at) for at in range(WORDS) if at >= PASSAGES * 20 or at % 20 >= WORDS_IN_A_PASSAGE]
    printed = ["".join(notice["setting"]["body"]) for column in proof["columns"] for notice in column]
    assert printed == [" ".join(kept) + "!"] * NOTICES
    assert ["".join(notice["printed"]["body"]) for notice in call("notices/mine")] == printed
    assert len(call("desk/desk", id=edition)["printed"]) == NOTICES


def mailed_codes():
    with open("server.log") as log:
        return re.findall(r"Your code to join.\n\S+ mail: +(\S+)\n", log.read())


def joined(name):
    reader, earlier = new_browser(), len(mailed_codes())
    account = {"name": name, "email": f"{name}@example.com", "password": "a-long-password"}
    call("account/join", reader, **account, code=None)
    for _ in range(300):
        if len(mailed_codes()) > earlier:
            call("account/join", reader, **account, code=mailed_codes()[-1])
            return reader
        time.sleep(0.1)
    raise SystemExit("no code was mailed")


def slowest_wording(number):
    """It's nearly all offered, in as many words and stops as fit, and each passage saves a line."""
    quote = ", ".join("abcdefgh"[(number + at) % 8] for at in range(41))
    offers = [
        {"first": 2 + at * 82, "last": 82 + at * 82, "quote": quote, "marked": "by_words_3"}
        for at in range(PASSAGES)
    ]
    text = f"Number{number:03}, " + ". ".join([quote] * PASSAGES) + "."
    heading = f"Notice {number * 7 % 150}"
    return {"section": "deaths", "heading": heading, "text": text, "offers": offers}


def accept_and_undo(edition):
    """An undo sets each notice that it cuts, so the slowest returns to a page that's heavily cut."""
    before = call("desk/desk", id=edition)
    plan = call("fitting/plans", edition_id=edition)["as_arranged"]
    call("fitting/accept", edition_id=edition, ordering="as_arranged", seen=plan)
    planned = call("desk/desk", id=edition)
    assert planned["entries"] != before["entries"]

    began = time.monotonic()
    call("undoing/undo", edition_id=edition, seen=planned["plan_to_undo"])
    print(f"Undoing took {time.monotonic() - began:.1f} s.")
    assert call("desk/desk", id=edition) == before


def plan_and_close():
    day = datetime.date.today() + datetime.timedelta(days=14)
    edition = call("editions/open", date=str(day), size={"columns": 5, "depth": 200})
    for sender in range(5):
        reader = joined(f"reader{sender}")
        for number in range(sender * NOTICES, (sender + 1) * NOTICES):
            submission = {"wording": slowest_wording(number), "contact_name": "Ann", "phone": ""}
            call("notices/send", reader, notice={"submission": submission, "edition_id": edition})

    # The best of three is what the plan costs, whatever else the machine is doing.
    seconds = min(timeit.repeat(lambda: call("fitting/plans", edition_id=edition), number=1, repeat=3))
    print(f"Both plans for 150 notices took {seconds:.1f} s.")
    assert seconds < 2

    for at, entry in enumerate(call("desk/desk", id=edition)["entries"]):
        version = {"id": entry["id"], "revision": 1, "stage": "waiting"}
        call("desk/place", seen=version, column=at % 5, before=None)
        call("cuts/choose", seen={**version, "stage": "on_page"}, cuts=PASSAGES)
    accept_and_undo(edition)

    plan = call("fitting/plans", edition_id=edition)["a_to_z"]
    call("fitting/accept", edition_id=edition, ordering="a_to_z", seen=plan)
    proof = call("closing/page_proof", edition_id=edition)
    call("closing/close", edition_id=edition, seen=proof)
    printed = [notice["setting"] for column in proof["columns"] for notice in column]
    assert [it["heading"] for it in printed] == sorted([f"Notice {number}"] for number in range(150))
    lost = [1 + PASSAGES * 41 - len("".join(it["body"]).split()) for it in printed]
    assert lost == [it["spot"]["trim"]["words_lost"] for it in plan["fits"]["notices"]]


settings = {"ADMIN_EMAIL": "admin@example.com", "ADMIN_PASSWORD": "a-long-password", "SMTP": "log"}
with open("server.log", "w") as log:
    environment = {**os.environ, **settings}
    server = subprocess.Popen([os.environ["PROGRAM"]], env=environment, stdout=log, stderr=log)
try:
    wait_for_server()
    began = time.monotonic()
    fit_and_close()
    print(f"It took {time.monotonic() - began:.1f} s.")
    plan_and_close()
finally:
    server.terminate()
    server.wait()
