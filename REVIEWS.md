# Reviews

## 2027-01-08, of 6553dc1

There are three small bugs, and none loses a kept voyage. I found none in the sugar or the shelf.

I drove the built page in Chromium, on a software GPU, mostly with a pan of one cell. I tried odd addresses, Back and Forward, two tabs, 3,000 random steps, a crashed tab, a lost GPU, a full quota, records from before sugar, keys and drags let go over the Log, 33 window sizes with and without touch, and a shelf of 40 at 13 widths. I sailed voyage 2027 for an hour in a real pan on the CPU, and looked on the page at its snow, sieve and puff.

### Bugs

1. **With only one tab open, Back says that another tab has taken the voyage over.**
   - Input: in Chromium 156, open `/?seed=3`. Go to `/` from the address bar, let it sail, and press Back.
   - Right: voyage 3 resumes. README.md says that its address resumes it, and there's no other tab.
   - Seen: it stops, with "Voyage 3 has stopped here. Another tab has taken it over." It's the same if you leave a voyage by the address bar, eat it from the next one's shelf, and press Back.
2. **In a small, wide window, the hint is printed over the heading.**
   - Input: voyage 7 at minute 61, in a window of 500 by 420. It's so at 500 wide for heights of 405 to 465, and at 480 by 405 from the first age.
   - Right: both can be read, as they can on a phone.
   - Seen: "Tap to toss the world. Drag to lean the ship." lies on top of "something from the shipyard, 27.9 m across", and neither can be read. At 450 by 420, Toss and Butter overlap the heading too.
3. **In a long voyage, the pan's width pushes the age's name off a phone's screen.**
   - Input: voyage 7 after 24 hours of the ship's time, which is six of Hurry, at 390 by 844. The heading first overflows at 17 hours there, and at 14 at 320 by 568.
   - Right: a whole name and a width that can be read. The spec promises looks for only an hour, but the world is ever-growing, and is kept between visits.
   - Seen: "The Drowsy Syrupian" is cut off at the right edge, above "628708162405517261562944836738380208510337024.0 km across".

### For the owner to decide

- **Should leaving a voyage that isn't being kept ask first?** With storage full, I sailed voyage 7 to age 6, chose voyage 8 on the shelf and pressed Back. Voyage 7 was in age 1. Opening `/` in a second tab lost four ages in the same way, and that tab opened with no warning. README.md names this limit, but it could cost an hour.
- **Should a page offer to eat a voyage that a newer page has kept?** A tab from before sugar stopped the tab that was sailing the voyage, said that it "is damaged, or the browser won't open it", and offered "Eat it", which deleted the healthy voyage. It doesn't suggest the reload that would cure it. That page can't be changed now, but today's has the same words for any record that it can't read.
- **Is it too easy to eat a voyage on a phone?** At 393 by 727, the question's "Eat it" appears right under the third plate's. A quick double tap is ignored, but a second tap half a second or so later deleted the voyage.
- **Are the hour's limits meant for every voyage?** Voyage 2027, left alone, fails three of slow/hour.stet's checks. Ages 46 and 58 are just over the 5% burnt, at up to 5.1%. Age 59 ends with no butter, after the cook's pat fell on the shore. Ages 58 and 59 still looked good to me.
- **Is it all right that more lowland thickens underneath than README.md suggests?** It says a fifth of the land in one age. In ages 3 and 4 of voyage 2027, 31% and 27% of the lower face rose by over half a millimeter.

### Not explained

In three of four random runs where two tabs also kept destroying their GPU devices, a tab stopped answering. The one that I examined was idle, and the debugger couldn't pause it, which points to Chromium or its software GPU. It didn't happen in two runs without that, or in 49 such losses in one tab, so I haven't counted it.
