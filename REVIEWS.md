# Reviews

## 2027-01-08, of 6553dc1

There are three small bugs, and none loses a kept voyage. I found none in the sugar or the shelf.

I drove the built page in Chromium, on a software GPU, mostly with a pan of one cell. I tried odd addresses, Back and Forward, two tabs, 3,000 random steps, a crashed tab, a lost GPU, a full quota, records from before sugar, keys and drags let go over the Log, 33 window sizes with and without touch, and a shelf of 40 at 13 widths. I sailed voyage 2027 for an hour in a real pan on the CPU, and looked on the page at its snow, sieve and puff.

### Bugs

1. **With only one tab open, Back says that another tab has taken the voyage over.**
   - Input: in Chromium 156, open `/?seed=3`. Go to `/` from the address bar, let it sail, and press Back.
   - Right: voyage 3 resumes. README.md says that its address resumes it, and there's no other tab.
   - Seen: it stops, with "Voyage 3 has stopped here. Another tab has taken it over." It's the same if you leave a voyage by the address bar, eat it from the next one's shelf, and press Back.
2. **In a small, wide window, the hint is printed over the heading.**
   - Input: voyage 7 at minute 61, in a window of 500 by 420. It's so at 500 wide for heights of 405 to 465, and at 480 by 405 from the first age.
   - Right: both can be read, as they can on a phone.
   - Seen: "Tap to toss the world. Drag to lean the ship." lies on top of "something from the shipyard, 27.9 m across", and neither can be read. At 450 by 420, Toss and Butter overlap the heading too.
3. **In a long voyage, the pan's width pushes the age's name off a phone's screen.**
   - Input: voyage 7 after 24 hours of the ship's time, which is six of Hurry, at 390 by 844. The heading first overflows at 17 hours there, and at 14 at 320 by 568.
   - Right: a whole name and a width that can be read. The spec promises looks for only an hour, but the world is ever-growing, and is kept between visits.
   - Seen: "The Drowsy Syrupian" is cut off at the right edge, above "628708162405517261562944836738380208510337024.0 km across".

### For the owner to decide

- **Should leaving a voyage that isn't being kept ask first?** With storage full, I sailed voyage 7 to age 6, chose voyage 8 on the shelf and pressed Back. Voyage 7 was in age 1. Opening `/` in a second tab lost four ages in the same way, and that tab opened with no warning. README.md names this limit, but it could cost an hour.
- **Should a page offer to eat a voyage that a newer page has kept?** A tab from before sugar stopped the tab that was sailing the voyage, said that it "is damaged, or the browser won't open it", and offered "Eat it", which deleted the healthy voyage. It doesn't suggest the reload that would cure it. That page can't be changed now, but today's has the same words for any record that it can't read.
- **Is it too easy to eat a voyage on a phone?** At 393 by 727, the question's "Eat it" appears right under the third plate's. A quick double tap is ignored, but a second tap half a second or so later deleted the voyage.
- **Are the hour's limits meant for every voyage?** Voyage 2027, left alone, fails three of slow/hour.stet's checks. Ages 46 and 58 are just over the 5% burnt, at up to 5.1%. Age 59 ends with no butter, after the cook's pat fell on the shore. Ages 58 and 59 still looked good to me.
- **Is it all right that more lowland thickens underneath than README.md suggests?** It says a fifth of the land in one age. In ages 3 and 4 of voyage 2027, 31% and 27% of the lower face rose by over half a millimeter.

### Not explained

In three of four random runs where two tabs also kept destroying their GPU devices, a tab stopped answering. The one that I examined was idle, and the debugger couldn't pause it, which points to Chromium or its software GPU. It didn't happen in two runs without that, or in 49 such losses in one tab, so I haven't counted it.

## 2027-01-08, a second review, of 3897c55

There are three more bugs. The first loses minutes of a voyage without warning, but only on a very slow GPU. The other two are small.

I looked where the first review didn't, again in Chromium 156 on a software GPU.
- **A real pan on the page, in real time:** how far the kept copy lags, storage and memory over five minutes, and clearing the site's data during a voyage. I also stepped through a change of pan.
- **A real pan on the CPU, then drawn on the page:** one lean held for 20 minutes, Butter pressed twice a second for four, and the pancake tossed straight back for 15.
- **A pan of one cell:** leaving while a voyage is being stored, taking over from a frozen tab, Back during the question about eating, the keyboard's focus in the Log, a log of 1,801 ages, the large picture at 90 window sizes, large text, dark mode and high contrast.

### Bugs

1. **On a slow GPU, keeping falls further and further behind, so a reload loses most of the visit.**
   - Input: open a fresh `/?seed=7` at 390 by 844, on a software GPU with four cores. Press Hurry, which gives 0.4 frames a second there. Watch for five minutes, and reload.
   - Right: it resumes in age 2, which the heading had shown for over a minute. README.md says that a reload loses up to ten real seconds, unless the page says that the voyage isn't being kept.
   - Seen: it resumes in age 1, at 10 seconds of the ship's time out of about 47. Nearly four of the five real minutes are lost, and the page never said that it wasn't keeping up.
   - Without Hurry, it lost about 140 of 230 real seconds at 1280 by 800 (half a frame a second), and about 35 of 200 at 390 by 844 (one a second). At nearly two frames a second, it kept up. I had no real GPU to try.
2. **In a low window that's only a little wider than it's tall, the large picture's name and buttons are cut off.**
   - Input: at 600 by 550, toss, open the Log and choose age 1's picture. It's also so at 683 by 550, 640 by 520, 568 by 480 and 480 by 400, but not at 640 by 561.
   - Right: the name, the caption and the three buttons are whole, as they are on a phone.
   - Seen: they run off the right edge, as "1. The", "Earli" and "Bac". "Later" is wholly out of sight, and there's no scroll bar. Escape still closes it.
3. **In light high contrast, the present voyage can't be read on the shelf.**
   - Input: have Chromium emulate `forced-colors: active` and `prefers-color-scheme: light`, and open the Log.
   - Right: its number, age and minute can be read, as the other voyages' can.
   - Seen: they're dark red and nearly black, on navy. In dark high contrast they can be read.

### For the owner to decide

- **Should a face lose its mountains if the viewer keeps turning it back up?** In voyage 5, I tapped half a second after each of the cook's catches, as someone would to go on watching one country. That face's highland fell from 10.5% of its land to 0.7% in ten minutes, and to under 0.05% in fifteen. By then only 0.2% was high enough for snow, while the hidden face was 28% highland. It still looked good, but flat. This follows from the rule about rest, yet README.md says that no viewer can spoil it by tossing.
- **Should mending a voyage bring its pictures back too?** I cleared the site's data while voyage 7 was in age 4. Within seconds the page had stored the voyage again, but without its three pictures, and said nothing. After a reload, each of those ages said "Its picture has been lost." README.md says both that clearing removes a voyage, and that damage during sailing is mended. This is half of each.
