@import "stet/look";
@palette { color: #f0bd5e; gray: cool }

:root {
  --font-heading: "Iowan Old Style", "Palatino Linotype", Palatino, Georgia, serif;
  --hull: #17404e;
  --dark-hull: #0e2c37;
  --hull-edge: #4a7280;
  --cream: #f8ecd0;
}
html, body { height: 100%; overflow: hidden; background: var(--hull); }
main { color: var(--cream); }
canvas { position: fixed; inset: 0; width: 100%; height: 100%; touch-action: none; cursor: pointer; }

/* The heading and the controls lie on the wall, which draw/layout.stet puts on the left of a wide
   window and at the top of a tall one. */
.age, .controls {
  position: fixed;
  left: 1.5vw;
  width: 26.5vw;
  display: grid;
  gap: 0.6em;
  text-align: center;
  text-wrap: balance;
  font-size: clamp(11px, min(1.2vw, 2.2vh), 20px);
  pointer-events: none;
  user-select: none;
}
.age p, .controls p { margin: 0; }
.conditions, .hint { color: #c2d8dc; }

.age { top: 49%; }
.age h1 { margin: 0; font: italic 600 clamp(15px, min(2.6vw, 4.8vh), 52px) / 1.12 var(--font-heading); animation: dawn 1.2s; }
@keyframes dawn { from { opacity: 0; } }
.eyebrow { color: #f0bd5e; font-size: 0.82em; letter-spacing: 0.14em; text-transform: uppercase; }

/* The log is inside this row too, so these rules take only the row's own buttons. */
.controls { bottom: 3.5%; }
.controls > .row { justify-content: center; --gap: 0.35rem; }
.controls > .row > button { padding-inline: 0.6rem; pointer-events: auto; }
.controls > .row > button:not(.primary) { color: var(--cream); background: var(--dark-hull); border-color: var(--hull-edge); }
.controls > .row > button[aria-pressed="true"] { color: var(--dark-hull); background: var(--cream); }

/* As the wall gets smaller, the buttons lose their icons, and then everything closes up. */
@media (max-width: 385px), (orientation: landscape) and (max-width: 1200px) {
  .controls > .row > button svg { display: none; }
}

@media (max-height: 480px), (orientation: landscape) and (max-width: 900px) {
  .age, .controls { gap: 0.25em; line-height: 1.25; }
  .controls > .row > button { min-height: 1.7rem; padding: 0 0.4rem; font-size: 12px; }
}

/* In a tall window, the heading is beside the porthole, and the controls are along the bottom. */
@media (orientation: portrait) {
  .age { top: 0; left: 47vw; width: 51vw; height: 26%; align-content: center; font-size: clamp(11px, 2.4vw, 18px); }
  .age h1 { font-size: min(5.2vw, 3.6vh); }
  .controls { left: 0; bottom: 0; width: 100vw; padding: 0.7rem 0.5rem; font-size: 13px; background: var(--hull); }
}

/* In a wide one, the wall has room for three buttons in a row, and two below them. */
@media (orientation: landscape) {
  .controls > .row > button { min-width: 28%; }

  /* A phone that's held sideways has no room for a second row, */
  @media (max-height: 400px) {
    .controls { left: 0.5vw; width: 28.5vw; min-width: min-content; }
    .controls > .row { flex-wrap: nowrap; --gap: 2px; }
    .controls > .row > button { flex: 1 0 auto; min-width: 24px; padding: 0 2px; }
  }

  /* and a small one has none for the hint. */
  @media (max-height: 340px) {
    .hint { display: none; }
    .controls { bottom: 1.5%; }
    .controls > .row > button { min-height: 24px; font-size: 11px; }
  }
}

/* These tell the viewer that something has happened, or gone wrong. */
.notice { position: fixed; inset: 40% 1rem auto; text-align: center; }
.toasts { --toasts-inset: 1rem 1rem auto auto; }
.toast, dialog.confirm { color: var(--cream); background: var(--dark-hull); border-color: var(--hull-edge); }
.toast button { color: inherit; }

.keeping-warning {
  position: fixed;
  inset: auto 1rem 1rem auto;
  width: auto;
  margin: 0;
  padding: 0.4rem 0.8rem;
  border: 0;
  border-radius: 0.4rem;
  font-size: 0.85rem;
  color: #fff4dc;
  background: #8c2f14;
  pointer-events: none;
}
dialog .keeping-warning { bottom: 0.25rem; font-family: var(--font-sans); }
@media (orientation: portrait) { .keeping-warning { inset: auto 1rem 6rem; text-align: center; } }

.stopped { position: fixed; inset: 0; display: grid; place-content: center; padding: 1.5rem; overflow: auto; text-align: center; background: var(--hull); }
.stopped > div { max-width: 28rem; }
.stopped h1 { font: italic 600 1.8rem / 1.2 var(--font-heading); }
.stopped .row { justify-content: center; }

/* The question never leaves the room that question.stet gives it, and scrolls if that's too low. */
dialog.confirm { inset-block: var(--room-top) calc(100% - var(--room-bottom)); max-height: calc(var(--room-bottom) - var(--room-top)); }

@media (max-height: 540px) {
  dialog.confirm { padding: 0.6rem 1rem; }
  .confirm > :is(h2, p) { margin: 0; }
  .confirm > p { font-size: 0.85rem; }
  .confirm-buttons { margin-top: 0.3rem; }
}

@media (max-height: 540px) and (min-width: 480px) {
  dialog.confirm { display: grid; grid-template-columns: 1fr auto; gap: 0 1rem; align-items: center; }
  .confirm-buttons { grid-area: 1 / 2 / 3; margin: 0; }
}

/* The log is a teak-bound book of ruled paper, with a ring where someone stood the syrup. */
dialog {
  --ink: #2b2118;
  --faded-ink: #64503a;
  --red-ink: #9c3418;
  --paper: #f6ead0;
  --teak: #6b3d1b;
  --brass: #c99a42;
  --double-rule: 3px double #b89c6c;
  --blue-rule: 1px solid #4f86b880;
  text-align: start;
  text-wrap: wrap;
  font-size: 1rem;
  pointer-events: auto;
  user-select: text;
}
.log, .large-picture { color: var(--ink); font-family: var(--font-heading); background-color: var(--paper); }
.log :is(h2, h3, h4, p, figure, ul, ol), .large-picture :is(h2, p) { margin: 0; }
.log h2, .large-picture h2 { font: italic 600 1.6rem / 1.2 var(--font-heading); }
:is(.log, .large-picture) .row { --gap: 0.4rem; justify-content: center; }
:is(.log, .large-picture) .row > button, .shelf button { color: var(--ink); font-family: inherit; background: #fdf6e4; border: 1px solid #a8875a; }
:is(.log, .large-picture) :focus-visible { outline-color: var(--red-ink); }
.lost { color: var(--red-ink); font-style: italic; }

dialog.log {
  width: min(29rem, 100vw);
  max-width: none;
  padding: 0 0 2rem;
  scroll-padding-top: 3.5rem;
  border: 0;
  border-left: 0.9rem solid var(--teak);
  border-right: var(--double-rule);
  border-radius: 0;
  background-image:
    radial-gradient(circle at calc(100% - 1.6rem) 2rem, transparent 2.9rem, #c9640a30 3rem 3.2rem, transparent 3.35rem),
    linear-gradient(to right, #6b3d1b40, transparent 1.2rem);
  background-attachment: local;
  box-shadow: 0 0 2rem #000a;
}
.log::backdrop { background: transparent; }
.log > header { display: grid; gap: 0.4rem; margin: 0; padding: 1.2rem 1rem 0; text-align: center; }
.log > .row { position: sticky; top: 0; z-index: 1; margin-top: 0.8rem; padding: 0.45rem; border-block: 2px solid var(--brass); background: var(--teak); }
.log > .row > button:focus-visible { outline-color: var(--paper); }
.bookplate, .log h3 { display: flex; gap: 0.6rem; align-items: center; justify-content: center; color: var(--red-ink); font: 600 0.75rem / 1.4 var(--font-heading); letter-spacing: 0.16em; text-transform: uppercase; }
.log h3 { padding: 0.8rem 1rem 0.6rem; }
.log h3::before, .log h3::after { content: ""; flex: 1; border-top: var(--double-rule); }

/* Brass tags over the shelf say how many voyages are out of sight. */
.slider { margin: 0; }
.more { display: flex; padding-inline: 0.6rem; }
.more button { gap: 0.15rem; min-height: 1.8rem; margin-bottom: 0.4rem; padding: 0 0.7rem; color: var(--ink); font: 600 0.85rem var(--font-heading); background: #ecc46f; border: 1px solid var(--teak); border-radius: 1rem; }
.more .end { margin-left: auto; }

/* Each voyage's pan stands on a teak plank, by a brass rail. */
.shelf {
  display: flex;
  gap: 0.4rem;
  padding: 0.25rem 1rem 0.6rem;
  overflow-x: auto;
  list-style: none;
  background:
    linear-gradient(var(--brass), var(--brass)) 0 4.3rem / 100% 2px no-repeat,
    linear-gradient(#96602e, var(--teak)) 0 5.25rem / 100% 0.55rem no-repeat;
}
@media (prefers-reduced-motion: no-preference) { .shelf { scroll-behavior: smooth; } }
.shelf li { flex: 0 0 7rem; display: grid; gap: 0.35rem; align-content: space-between; justify-items: center; }
.shelf a { display: grid; justify-items: center; color: inherit; font-size: 0.8rem; line-height: 1.3; text-align: center; text-decoration: none; }
.shelf strong { font-size: 1rem; text-decoration: underline; text-underline-offset: 0.15em; }
.shelf [aria-current] strong { color: var(--red-ink); text-decoration: none; }
.plate { width: 5rem; height: 5rem; margin-bottom: 0.9rem; border-radius: 50%; background: radial-gradient(closest-side, #3a332e 86%, #211c19 90%, #57504a); }
.plate img, .entries img { display: block; width: 100%; aspect-ratio: 1; border-radius: 50%; }

.entries { padding: 0; list-style: none; border-top: var(--blue-rule); background: linear-gradient(#9c341870, #9c341870) 3.3rem 0 / 1px 100% no-repeat; }
.entries li { display: grid; grid-template-columns: 3.3rem minmax(0, 1fr) auto; border-bottom: var(--blue-rule); }
.entries li > * { padding-block: 0.6rem; }
.entries li > div { padding-inline: 0.7rem; }
.entries h4 { font: italic 600 1.1rem / 1.3 var(--font-heading); overflow-wrap: anywhere; }
.entries small, .entries figcaption, .large-picture p { color: var(--faded-ink); font-size: 0.85rem; line-height: 1.35; }
.entries figure, .entries .lost { width: min(10rem, 32vw); padding-right: 0.7rem; font-size: 0.85rem; text-align: center; }
.entries figure button { display: block; width: 100%; margin-bottom: 0.3rem; padding: 0; border-radius: 50%; box-shadow: 2px 3px 5px #2b211866; cursor: zoom-in; }
.margin { color: var(--red-ink); font-size: 0.7rem; line-height: 1.2; text-align: center; }
.margin b { display: block; font-size: 1.1rem; }

/* The words and the buttons take the room that they need, and the picture gets what's left. */
dialog.large-picture {
  --tallest: calc(100dvh - 0.5rem - var(--below, 0rem));
  display: flex;
  flex-direction: column;
  gap: 0.5rem 0.6rem;
  bottom: var(--below, 0rem);
  width: min(100vw - 0.5rem, max(100dvh - 9.5rem, 22rem));
  max-width: none;
  max-height: var(--tallest);
  padding: 0.6rem;
  border: 3px solid var(--teak);
  text-align: center;
}
dialog.large-picture:has(.keeping-warning) { --below: 3.5rem; }
.large-picture > :is(header, .mount, .row) { margin: 0; }
.large-picture > header { display: block; }
.large-picture h2 { font-size: 1.25rem; }
.large-picture img { display: block; width: 100%; aspect-ratio: 1; clip-path: circle(50%); }
.mount { container-type: size; display: grid; place-content: center; min-height: 0; aspect-ratio: 1; }
.mount > * { width: 100cqmin; }

/* In a low, wide window, the words and the buttons go beside the picture. */
@media (min-aspect-ratio: 6/5) and (max-height: 560px) {
  dialog.large-picture { display: grid; width: fit-content; grid-template-columns: min(var(--tallest) - 1.7rem, 100vw - 13.8rem) 11rem; align-items: center; }
  .mount { grid-area: 1 / 1 / 3; }
}

@media (max-width: 400px) and (max-height: 400px) {
  .large-picture h2 { font-size: 1rem; }
  .large-picture > .row > button { padding-inline: 0.5rem; }
}
