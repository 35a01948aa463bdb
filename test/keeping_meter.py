"""A helper for slow_reads.py and slow/slow_gpu.py.

It measures how far the kept voyage 7 is behind the one that's sailing, without asking the page.
"""
from chromium import Tab

# Frames come at least 110 ms apart, so each takes the most steps that it may, and counting them
# gives the ship's clock. A record's own clock is the number at byte 17, in its label.
WATCH = """
window.samples = []
const frames = [], seconds = () => performance.now() / 1000
let kept = 0

const request = requestAnimationFrame
let latest = 0
window.requestAnimationFrame = work => request(now => {
  if (now != latest && now < latest + 110) requestAnimationFrame(work)
  else work(latest = now)
})

const texture = GPUCanvasContext.prototype.getCurrentTexture
GPUCanvasContext.prototype.getCurrentTexture = function () {
  const steps = document.querySelector('[aria-pressed=true]') ? 24 : 6
  frames.push({at: seconds(), steps: (frames.at(-1)?.steps ?? 0) + steps})
  return texture.call(this)
}

const put = IDBObjectStore.prototype.put
IDBObjectStore.prototype.put = function (file) {
  if (file.key == 'voyage/7') {
    const clock = file.body.slice(17, 20).arrayBuffer()
    this.transaction.addEventListener('complete', async () => {
      const [first, low, high] = new Uint8Array(await clock)
      kept = first < 24 ? first : first == 24 ? low : low + 256 * high
    })
  }
  return put.apply(this, arguments)
}

setInterval(() => {
  const last_kept = frames.findLast(frame => frame.steps <= kept) ?? frames[0]
  if (last_kept) samples.push({
    at: seconds(), lag: seconds() - last_kept.at, kept, sailed: frames.at(-1).steps,
    notice: document.querySelector('[role=alert]')?.textContent ?? '',
  })
}, 200)
"""

BEHIND = "Keeping is behind"


def sail_watched(browser, width, height, before_page=""):
    tab = Tab(browser, width, height, WATCH + before_page)
    tab.visit("/?seed=7")
    tab.wait_for("Age 1")
    return tab


def checked_samples(tab):
    samples = tab.run("samples")
    assert any(sample["kept"] > 0 for sample in samples), "Nothing was seen to be kept."

    # After the page has been held up, a sample's timer may run just ahead of the notice's.
    for earlier, sample in zip(samples, samples[1:]):
        assert sample["kept"] <= sample["sailed"], f"The frames were miscounted: {sample}"
        assert "storage" not in sample["notice"].lower(), f"Storage was blamed: {sample}"
        is_unwarned = all(one["lag"] > 10 and BEHIND not in one["notice"] for one in (earlier, sample))
        assert not is_unwarned, f"A reload would lose over ten seconds, unwarned: {sample}"

    return samples
