#!/usr/bin/env python3
"""Fills the built server with years of questions, and checks its lists before and after a crash.

It also sends the longest question and reply that are allowed, and prints how long each list takes.
"""
import datetime
import time
from concurrent.futures import ThreadPoolExecutor

from built_server import running_server

QUESTION_COUNT = 3000
PARAGRAPH = "Ask at the café on the second floor, and bring your badge with you. " * 8


def add_answered(call, title, details, topics, text):
    question_id = call("questions/ask", wording={"title": title, "details": details, "topics": topics})
    call("replies/post", question_id=question_id, text=text)
    reply = call("threads/get", id=question_id)["replies"][0]
    call("answers/accept", seen={"asked": {"title": title, "details": details}, "post": reply["post"]})
    return question_id


def fill(call):
    def add(number):
        title = f"Where is cupboard c{number}x?"
        add_answered(call, title, PARAGRAPH, [f"floor {number % 30}"], f"{PARAGRAPH} r{number}x")

    with ThreadPoolExecutor(8) as pool:
        list(pool.map(add, range(QUESTION_COUNT)))


def check_lists(call):
    def timed(path, **arguments):
        start = time.monotonic()
        result = call(path, **arguments)
        print(f"{1000 * (time.monotonic() - start):5.1f} ms  {path} {arguments}")
        return result

    assert timed("board/list", request={})["counts"] == [QUESTION_COUNT, 0, QUESTION_COUNT, 0]
    found = timed("board/list", request={"search": "cafe r7x"})["summaries"]
    assert [summary["title"] for summary in found] == ["Where is cupboard c7x?"]
    assert timed("board/list", request={"search": "€"})["counts"] == [0, 0, 0, 0]
    assert timed("board/similar", title="cupboard c7x")[0]["title"] == "Where is cupboard c7x?"
    assert len(timed("board/topics")) == 30
    assert timed("moderation/desk")["fresh_count"] == QUESTION_COUNT
    assert timed("for_you/counts") == {"to_do": 0, "to_moderate": 0}


def check_longest(call):
    topics = [letter * 24 for letter in "🌱🌿🍂"]
    question_id = add_answered(call, "🌱" * 150, "🌿" * 5000, topics, "🍂" * 5000)
    thread = call("threads/get", id=question_id)
    assert thread["answer"]["text"] == "🍂" * 5000

    # One person's whole share of replies can still be read.
    for _ in range(99):
        call("replies/post", question_id=question_id, text="🍂" * 5000)
    assert len(call("threads/get", id=question_id)["replies"]) == 99

    # An edit is the largest request, since it has the old wording too.
    wording = thread["outline"]["wording"]
    edited = wording | {"details": "🌱" * 5000}
    assert call("questions/update", id=question_id, change={"was": wording, "now": edited}) == edited

    # Each rewording keeps the earlier words, and a long run of them can still be read.
    for was, now in [(edited, wording), (wording, edited)] * 100:
        call("questions/update", id=question_id, change={"was": was, "now": now})
    assert len(call("threads/get", id=question_id)["history"]) == 202

    def decide(path, **arguments):
        call(path, seen=call("threads/get", id=question_id)["answer"]["version"], **arguments)

    # So can twice a member's share of the longest challenges, and of far-off end dates.
    day = str(datetime.date.today() + datetime.timedelta(days=3648))
    for _ in range(40):
        decide("answers/challenge", what_changed="🍂" * 1000)
        decide("end_dates/set", day=day, zone="America/New_York")
        decide("answers/withdraw")
        decide("end_dates/remove")
    assert len(call("threads/get", id=question_id)["history"]) == 362

    # The admin wrote this answer, so it can only be kept, and the refused press saves nothing.
    decide("answers/challenge", what_changed="🍂" * 1000)
    decide("moderation/settle", ruling="keep_and_confirm", status=403)
    decide("moderation/settle", ruling="keep")
    assert len(call("threads/get", id=question_id)["history"]) == 364
    call("questions/delete", seen=call("threads/get", id=question_id)["outline"])


with running_server() as call:
    fill(call)
    check_lists(call)
with running_server() as call:
    check_lists(call)
    check_longest(call)
