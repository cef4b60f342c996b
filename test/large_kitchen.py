#!/usr/bin/env python3
"""Fills the built server with as many meals as five years of langar twice a day, a gift for each,
and 3,000 pledges. Every plan is worked out from all the records, so this checks that the screens'
queries stay quick, and that the totals are still right. It then sends the longest text that a
request can hold, disables the pledges' giver, and adds five years of the largest weekly counts.
Last, it freezes every line of a count, and the largest gift in a hundred parts."""
import contextlib
import datetime
import http.client
import json
import os
import subprocess
import time

SITTINGS_A_DAY, DAYS, GIFTS, PLEDGES = 10, 365, 3650, 3000
WEEKS_COUNTED, COUNT_LINES = 260, 200
FREEZINGS = 100
SLOWEST_SECONDS = 2

port = int(os.environ["PORT"])
headers = {"content-type": "application/json", "origin": f"http://127.0.0.1:{port}"}
connection = http.client.HTTPConnection("127.0.0.1", port, timeout=60)


def send(name, arguments):
    request = json.dumps(arguments, ensure_ascii=False).encode()
    connection.request("POST", f"/_calls/{name}", request, headers)
    reply = connection.getresponse()
    if cookie := reply.getheader("set-cookie"):
        headers["cookie"] = cookie.split(";")[0]
    return reply.status, reply.read()


def call(name, **arguments):
    status, body = send(name, arguments)
    assert status == 200, (name, status, body)
    return json.loads(body)


def sign_in(email):
    headers.pop("cookie", None)
    for _ in range(300):
        try:
            return call("account/sign_in", email=email, password="a-long-password")
        except ConnectionError:
            connection.close()
            time.sleep(0.1)
    raise SystemExit("the server didn't start")


def fill():
    call("ingredients/add_staples")
    ids = [ingredient["id"] for ingredient in call("ingredients/list")]

    # The meals start two days on, so that a run across midnight gets the same totals.
    today = datetime.date.fromisoformat(call("kitchen/about")["today"])
    first, last = (str(today + datetime.timedelta(days)) for days in (2, DAYS + 1))
    lines = [{"ingredient_id": id, "amount": 2} for id in ids]
    for hour in range(SITTINGS_A_DAY):
        details = {"title": "Langar", "date": first, "served_at": f"{hour + 8:02}:00", "lines": lines}
        call("meals/add", details=details, repeat="daily", until=last)
    for number in range(GIFTS):
        arrival = {"amount": 3, "arrived": str(today), "arrived_at": "00:00", "use_by": last}
        call("gifts/record", ingredient_id=ids[number % len(ids)], arrival=arrival)
    for number in range(PLEDGES):
        terms = {"amount": 1, "due": str(today + datetime.timedelta(2 + number // len(ids)))}
        call("pledges/make", ingredient_id=ids[number % len(ids)], agreed_extra=0, terms=terms)
    return len(ids)


def timed(name, **arguments):
    start = time.monotonic()
    result = call(name, **arguments)
    seconds = time.monotonic() - start
    print(f"{name} {str(arguments)[:60]}: {seconds * 1000:.0f} ms")
    assert seconds < SLOWEST_SECONDS
    return result


def count_every_week(today):
    """Counts every ingredient, latest last. Nothing that's counted spoils before the last meal."""
    ids = [ingredient["id"] for ingredient in call("ingredients/list")]
    lines = [
        {"id": line, "amount": 1, "use_by": str(today + datetime.timedelta(DAYS + 2 + line))}
        for line in range(COUNT_LINES)
    ]
    entries = [{"ingredient_id": id, "lines": lines} for id in ids]

    # Each sheet but today's is from before all of the gifts, so they're all asked the same question.
    oldest = {"date": "0000-01-01", "time": "00:00", "entries": entries}
    question = timed("counts/question", sheet=oldest)
    assert len(question["events"]) == GIFTS
    answer = {"stamp": question["stamp"], "timing": "as_on_sheet"}
    for weeks_ago in reversed(range(WEEKS_COUNTED)):
        sheet = {"date": str(today - datetime.timedelta(weeks=weeks_ago)), "time": "00:00", "entries": entries}
        (call if weeks_ago > 1 else timed)("counts/save", sheet=sheet, answer=answer)
    return ids


def check_counts(ids, today):
    """The latest count has replaced the gifts, which came in the same minute or before."""
    assert total_short() == len(ids) * (SITTINGS_A_DAY * DAYS * 2 - COUNT_LINES)
    meals = timed("schedule/period", number=0)["meals"]
    timed("schedule/sheet", id=meals[0]["meal"]["id"])
    timed("timeline/of_ingredient", id=ids[0])
    assert len(timed("gifts/list", with_finished=True)) == len(ids) * COUNT_LINES + GIFTS
    lots = timed("gifts/list", with_finished=False)
    assert len(lots) == len(ids) * COUNT_LINES
    timed("counts/write_off", seen=lots[-1]["lot"], amount=1)
    shelves = timed("expected/shelves", at={"date": str(today), "time": "00:01"})
    assert sum(len(shelf["stock"]) for shelf in shelves) == len(lots) - 1

    past = timed("expected/past_counts", ingredient_id=ids[0])
    assert [it["expected"] for it in past[1:]] == [COUNT_LINES] * (WEEKS_COUNTED - 2) + [0]
    count = timed("counts/one", id=past[0]["id"])
    was = count["record"]
    now = was | {"lines": [line | {"written_off": 1} for line in was["lines"]]}
    saved = timed("counts/correct", id=count["id"], change={"was": was, "now": now})
    timed("counts/remove", seen=count | {"record": saved})


def check_freezing(today):
    """Freezes food for as long as a date can say, and then corrects some, writes it off and undoes that."""
    id = call("ingredients/list")[1]["id"]
    arrival = {"amount": 100_000, "arrived": str(today), "arrived_at": "00:00", "use_by": str(today)}
    call("gifts/record", ingredient_id=id, arrival=arrival)

    # Today's count would include that gift, so last week's takes its place.
    latest = call("expected/past_counts", ingredient_id=id)[0]
    call("counts/remove", seen=call("counts/one", id=latest["id"]))

    def lots():
        listed = timed("gifts/list", with_finished=False)
        return [it["lot"] for it in listed if it["ingredient"]["id"] == id]

    gift, *others = lots()
    for lot in others:
        if lot.get("counted"):
            call("freezer/freeze", seen=lot, amount=1, use_by="9999-12-31")
    part = 100_000 // FREEZINGS
    for left in range(100_000, 0, -part):
        (call if left > part else timed)(
            "freezer/freeze", seen=gift | {"left": left}, amount=part, use_by="9999-12-31"
        )
    frozen = [lot for lot in lots() if lot.get("frozen")]
    assert len(frozen) == COUNT_LINES + FREEZINGS
    assert not any(timed("timeline/of_ingredient", id=id)["short"])
    sheet = {"date": "0000-01-01", "time": "00:00", "entries": [{"ingredient_id": id, "lines": []}]}
    events = timed("counts/question", sheet=sheet)["events"]
    assert sum("freezing" in event["what"] for event in events) == len(frozen)
    for lot in frozen[0], frozen[-1]:
        was = {"amount": lot["frozen"]["amount"], "use_by": "9999-12-31", "written_off": 0}
        now = {"amount": 0.5, "use_by": "9999-12-30", "written_off": 0.25}
        timed("freezer/correct", lot=lot, change={"was": was, "now": now})
        timed("freezer/correct", lot=lot, change={"was": now, "now": was})
    timed("freezer/write_off", seen=frozen[-1], amount=part)
    timed("freezer/undo", seen=frozen[-1] | {"written_off": part, "left": 0})
    timed("freezer/undo", seen=frozen[0])


def send_long_texts():
    """Anyone can join, so no text that a member or a visitor sends may hold a core, or panic."""
    ingredient_id = call("ingredients/list")[0]["id"]
    pledge = call("pledges/mine")[-1]["status"]["open"]
    terms, email, password = pledge["terms"], "ann@example.com", "a-long-password"
    examples = {
        "account/join": {"name": "Ann", "email": email, "password": password, "code": "1"},
        "account/sign_in": {"email": email, "password": password},
        "account/change_password": {"old_password": "a-wrong-one", "new_password": password},
        "reset/send_link": {"email": email},
        "reset/set_password": {"code": "1", "password": password},
        "kitchen/zones": {"search": "york"},
        "meals/one": {"id": "1"},
        "schedule/sheet": {"id": "1"},
        "pledges/preview": {"ingredient_id": ingredient_id, "terms": terms, "replacing": "1"},
        "pledges/make": {"ingredient_id": ingredient_id, "agreed_extra": 0, "terms": terms},
        "pledges/change": {"id": "1", "agreed_extra": 0, "new_terms": {"was": terms, "now": terms}},
        "pledges/withdraw": {"seen": {**pledge, "id": "1"}},
    }
    for name, example in examples.items():
        for arguments in with_a_long_text(example):
            start = time.monotonic()
            status, body = send(name, arguments)
            seconds = time.monotonic() - start
            assert status < 500 and seconds < SLOWEST_SECONDS, (name, status, seconds)
            assert b"unknown_name" not in body, (name, "this example is out of date")


def total_short():
    return sum(need["total"]["short"] for need in timed("needs/board", horizon="year")["short"])


def with_a_long_text(value):
    """Yields a copy of the value for each of its texts, with that one replaced."""
    if isinstance(value, str):
        yield "é" * 950_000  # A request may have 2 MB, and accents are slower to compare.
    elif isinstance(value, dict):
        for key, part in value.items():
            yield from (value | {key: changed} for changed in with_a_long_text(part))


@contextlib.contextmanager
def serving(admin):
    """Starts the server, which adds this admin, and signs in as them."""
    settings = {"ADMIN_EMAIL": admin, "ADMIN_PASSWORD": "a-long-password"}
    server = subprocess.Popen(
        [os.environ["PROGRAM"]], env=os.environ | settings, stderr=subprocess.DEVNULL
    )
    try:
        sign_in(admin)
        yield
    finally:
        connection.close()
        server.terminate()
        server.wait()


with serving("giver@example.com"):
    not_given = fill() * SITTINGS_A_DAY * DAYS * 2 - GIFTS * 3
    timed("needs/board", horizon="fortnight")
    timed("schedule/period", number=0)
    for with_finished in (False, True):
        assert len(timed("gifts/list", with_finished=with_finished)) == GIFTS
    assert total_short() == not_given - PLEDGES
    send_long_texts()

with serving("admin@example.com"):
    giver = next(it for it in call("people/list") if it["email"] == "giver@example.com")
    timed("people/set_disabled", id=giver["id"], is_disabled=True)
    assert total_short() == not_given and call("deliveries/awaited") == []
    today = datetime.date.fromisoformat(call("kitchen/about")["today"])
    check_counts(count_every_week(today), today)
    check_freezing(today)
