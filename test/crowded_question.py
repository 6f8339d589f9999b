#!/usr/bin/env python3
"""Gives questions one person's 100 replies, and times opening each in Chromium and deleting one."""
import os
import time

from built_server import running_server, sign_in
from chromium import open_tab

# Each is a reply, and the letters of it that have to be there to read.
FLOODS = {
    "code blocks": ("```\na\n```\nb\n" * 416, "ab"),
    "inline code": ("`a` " * 1250, "a"),
    "links": ("http://a " * 555, "a"),
    "colors": (("```js\n" + "1+" * 240 + "\n```\n") * 10, "1"),
    "lines of code": (("```\n" + "a\n" * 240 + "```\n") * 10, "a"),
    "accents": ("a" + "\u0301" * 4999, "a\u0301"),
    "both directions": ("aא" * 2500, "aא"),
}


def open_and_delete(call, tab, name, text, letters):
    """Returns how long the slower of the two took."""
    question_id = call("questions/ask", wording={"title": name, "details": "", "topics": []})
    for _ in range(100):
        call("replies/post", question_id=question_id, text=text)
    tab.send("Page.navigate", url="about:blank")
    tab.wait_for(".reply", 0)

    start = time.monotonic()
    tab.send("Page.navigate", url=f"{os.environ['URL']}/questions/{question_id}")
    tab.wait_for(".reply", 100)
    opening = time.monotonic() - start

    shown = tab.evaluate("[...document.querySelectorAll('.writing')].map(it => it.textContent).join()")
    for letter in letters:
        assert shown.count(letter) == 100 * text.count(letter), (name, letter)

    start = time.monotonic()
    tab.click(".reply [aria-label^=Delete]")
    tab.wait_for("dialog[open] .danger")
    tab.click("dialog[open] .danger")
    tab.wait_for(".reply", 99)
    deleting = time.monotonic() - start

    print(f"{name}: {opening:.1f} s to open, and {deleting:.1f} s to delete a reply", flush=True)
    return max(opening, deleting)


with running_server() as call, open_tab() as tab:
    for cookie in sign_in().split("; "):
        name, value = cookie.split("=", 1)
        tab.send("Network.setCookie", name=name, value=value, url=os.environ["URL"])

    # A slow or busy machine is allowed longer, in step with its time for plain words.
    allowed = max(8, 10 * open_and_delete(call, tab, "plain", "a word " * 714, "a"))
    for name, (text, letters) in FLOODS.items():
        assert open_and_delete(call, tab, name, text, letters) < allowed, name
