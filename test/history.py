#!/usr/bin/env python3
"""However a page was left, and whatever came next, Back does just what its address does."""
from concurrent.futures import ThreadPoolExecutor

from chromium import NO_DRAWING, Tab, open_browser

# Once `held` names one of these calls, its answer doesn't come until the page is thawed.
HOLDING = """
window.held = window.is_holding = window.is_stored = window.has_read_label = false
const put = IDBObjectStore.prototype.put
IDBObjectStore.prototype.put = function () {
  this.transaction.addEventListener('complete', () => is_stored = true)
  return put.apply(this, arguments)
}

// A toast may have gone by the time that a slow machine looks for it.
window.was_resumed = false
new MutationObserver(() => was_resumed ||= !!document.body?.textContent.includes('resumed'))
  .observe(document, {childList: true, subtree: true})

const thawed = new Promise(wake => addEventListener('pageshow', event => event.persisted && wake()))
thawed.then(() => sessionStorage.thaws = 1 + +(sessionStorage.thaws ?? 0))
for (const [type, name] of [[GPUBuffer, 'mapAsync'], [Blob, 'arrayBuffer']]) {
  const call = type.prototype[name]
  type.prototype[name] = async function () {
    const answer = await call.apply(this, arguments)
    if (held == name) { is_holding = true; await thawed }
    if (type == Blob) { has_read_label = true; setTimeout(() => has_read_label = false) }
    return answer
  }
}

// The database is opened again after the label has been checked, to write the record.
const open = IDBFactory.prototype.open
IDBFactory.prototype.open = function () {
  const request = open.apply(this, arguments)
  if (held == 'open' && has_read_label) request.addEventListener('success', event => {
    event.stopImmediatePropagation()
    is_holding = true
    thawed.then(() => request.dispatchEvent(new Event('success')))
  }, {once: true})
  return request
}
"""

# Leaving then comes in the middle of fetching the voyage from the GPU, checking it or writing it.
HELD_CALLS = [None, "mapAsync", "arrayBuffer", "open"]


def open_voyage(tab, address):
    tab.run("window.is_old = true")
    tab.visit(address)
    tab.wait_until("a new page", lambda: tab.run("!window.is_old && !!document.querySelector('.age')"))


def come_back(tab, seed, held, meanwhile):
    open_voyage(tab, f"/?seed={seed}")
    tab.click("Hurry")
    tab.click("Log")
    tab.wait_until("the voyage kept", lambda: tab.run("is_stored"))
    if held:
        tab.run(f"held = '{held}'")
        tab.wait_until(f"{held} held", lambda: tab.run("is_holding"))

    open_voyage(tab, "/" if meanwhile == "sailed on" else "/?seed=0")
    tab.wait_until("that voyage kept", lambda: tab.run("is_stored"))
    if meanwhile == "eaten":
        tab.click("Log")
        plate = f"li:has(#voyage-{seed})"
        tab.click("Eat it", inside=plate)
        tab.click("Eat it", inside="dialog.confirm")
        tab.wait_until("the plate go", lambda: tab.run(f"!document.querySelector('{plate}')"))

    # A slow network gives a thawed page time to do harm.
    tab.call("Network.emulateNetworkConditions", offline=False, latency=150, downloadThroughput=-1,
             uploadThroughput=-1)
    tab.run("window.came_next = true; history.back()")

    def is_sailing():
        assert "has stopped here" not in tab.text(), tab.text()
        return tab.run("!window.came_next && !!document.querySelector('.age')"
                       " && !document.querySelector('[aria-pressed=true], dialog[open]')")

    tab.wait_until("the voyage as its address opens it", is_sailing)
    assert tab.run("location.search") == f"?seed={seed}"
    assert tab.run("was_resumed") == (meanwhile != "eaten"), tab.text()
    tab.call("Network.emulateNetworkConditions", offline=False, latency=0, downloadThroughput=-1,
             uploadThroughput=-1)


def count_thaws(meanwhile, held_calls):
    with open_browser() as browser:
        tab = Tab(browser, 320, 320, NO_DRAWING + HOLDING)
        tab.call("Network.enable")
        for seed, held in enumerate(held_calls, 1):
            print(f"Left with {held} held, and then {meanwhile}", flush=True)
            come_back(tab, seed, held, meanwhile)

        return tab.run("+(sessionStorage.thaws ?? 0)")


# Much of the time goes in waiting for the next keep, so two browsers share it.
with ThreadPoolExecutor(2) as pool:
    thaws = pool.map(count_thaws, ["sailed on", "eaten", "left alone"], [HELD_CALLS, HELD_CALLS, [None]])
    assert sum(thaws) > 0, "Chromium thawed no page, so this tested nothing."
