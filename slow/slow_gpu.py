#!/usr/bin/env python3
"""Hurries a fresh voyage 7 for five minutes on a software GPU with one core, and reloads it."""
import os
import subprocess
import sys
import time

os.chdir(os.path.join(os.path.dirname(os.path.abspath(__file__)), ".."))
sys.path.insert(0, "test")
from chromium import open_browser
from keeping_meter import checked_samples, sail_watched

if "SITE" not in os.environ:
    subprocess.run(["stet", "build"], check=True)
    os.environ["SITE"] = "site/tmp/site"

os.sched_setaffinity(0, [min(os.sched_getaffinity(0))])
with open_browser() as browser:
    tab = sail_watched(browser, 390, 844)
    tab.click("Hurry")
    time.sleep(300)

    samples = tab.run("samples")
    minutes = [[one for one in samples if one["at"] // 60 == minute] for minute in range(5)]
    worst = [max(one["lag"] for one in minute) for minute in minutes]
    for minute, lag in zip(minutes, worst):
        warned = sum(one["notice"] != "" for one in minute) / len(minute)
        print(f"{minute[-1]['sailed']} steps, up to {lag:.1f} s behind, warned {warned:.0%} of the time")

    assert worst[4] < worst[0] + 3, "Keeping fell further behind."
    checked_samples(tab)

    tab.call("Page.reload")
    tab.wait_for("Voyage 7, resumed")
    tab.wait_for("Pancake Tides · Age")
    assert "age 2" in tab.text(), tab.text()
    tab.click("Log")
    tab.wait_for("In the skillet, 28\N{NO-BREAK SPACE}cm")
    print("ok: it resumed in age 2, and age 1 has its picture")
