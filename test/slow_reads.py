#!/usr/bin/env python3
"""However long the GPU takes to hand a voyage over, the page keeps up or says that it's behind."""
import time

from chromium import NO_DRAWING, open_browser
from keeping_meter import BEHIND, checked_samples, sail_watched

# Each read takes `delay` seconds more, which can be changed while it waits.
SLOW_READS = """
window.delay = 0
const map = GPUBuffer.prototype.mapAsync
GPUBuffer.prototype.mapAsync = async function () {
  await map.apply(this, arguments)
  const ready = seconds()
  while (seconds() < ready + delay) await new Promise(wake => setTimeout(wake, 50))
}
"""

with open_browser() as browser:
    tab = sail_watched(browser, 320, 320, NO_DRAWING + SLOW_READS)
    tab.wait_until("a kept voyage", lambda: tab.run("samples.at(-1)?.kept > 0"))

    # An age ends while keeping is held up, and must still get its picture.
    tab.run("delay = 1000")
    tab.click("Toss")
    tab.wait_until("keeping fall behind", lambda: tab.run("samples.at(-1).lag > 12"))
    assert BEHIND in checked_samples(tab)[-1]["notice"]

    for delay in (4, 2):
        tab.run(f"delay = {delay}")
        time.sleep(10)

    tab.run("delay = 0")
    tab.wait_until("the notice go", lambda: tab.run("samples.at(-1).notice == ''"))
    checked_samples(tab)
    tab.wait_for("Pancake Tides · Age 2")
    tab.click("Log")
    tab.wait_for("In the skillet, 28\N{NO-BREAK SPACE}cm")

    # Eating mustn't wait for the GPU, or leaving meanwhile would bring the voyage back at Back.
    tab.run("delay = 1000")
    tab.click("Eat it")
    tab.click("Eat it", inside="dialog.confirm")
    tab.wait_for("Pancake Tides · Age 1")
    assert "resumed" not in tab.text(), tab.text()
