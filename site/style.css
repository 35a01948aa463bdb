@import "stet/look";
@palette { color: #f0bd5e; gray: cool }

:root { --font-heading: "Iowan Old Style", "Palatino Linotype", Palatino, Georgia, serif; }
html, body { height: 100%; overflow: hidden; background: #17404e; }
main { color: #f8ecd0; }
canvas { position: fixed; inset: 0; width: 100%; height: 100%; touch-action: none; cursor: pointer; }
.notice { position: fixed; inset: 40% 1rem auto; text-align: center; }
.toasts { --toasts-inset: 1rem 1rem auto auto; }

.unkept {
  position: fixed;
  inset: auto 1rem 1rem auto;
  margin: 0;
  padding: 0.4rem 0.8rem;
  border-radius: 0.4rem;
  font-size: 0.85rem;
  color: #fff4dc;
  background: #8c2f14;
  pointer-events: none;
}

.stopped { position: fixed; inset: 0; display: grid; place-content: center; padding: 1.5rem; overflow: auto; text-align: center; background: #17404e; }
.stopped > div { max-width: 28rem; }
.stopped h1 { font: italic 600 1.8rem / 1.2 var(--font-heading); }
.stopped .row { justify-content: center; }

/* The text lies on the wall that draw/layout.stet places. */
.age, .controls {
  position: fixed;
  left: 1.5vw;
  width: 26.5vw;
  display: grid;
  gap: 0.6em;
  text-align: center;
  text-wrap: balance;
  font-size: clamp(11px, min(1.2vw, 2.2vh), 20px);
  pointer-events: none;
  user-select: none;
}
.age { top: 49%; }
.age p, .controls p { margin: 0; }
.age h1 { margin: 0; font: italic 600 clamp(15px, min(2.6vw, 4.8vh), 52px) / 1.12 var(--font-heading); animation: dawn 1.2s; }
.eyebrow { color: #f0bd5e; font-size: 0.82em; letter-spacing: 0.14em; text-transform: uppercase; }
.conditions, .hint { color: #c2d8dc; }

.controls { bottom: 3.5%; }
.controls > .row { justify-content: center; --gap: 0.35rem; }
.controls > .row > button { padding-inline: 0.6rem; pointer-events: auto; }
.controls > .row > button:not(.primary) { color: #f8ecd0; background: #0e2c37; border-color: #4a7280; }
.controls > .row > button[aria-pressed="true"] { color: #0e2c37; background: #f8ecd0; }
dialog { text-align: start; font-size: 1rem; background: #0e2c37; pointer-events: auto; user-select: text; }
dialog::backdrop { background: transparent; }
dialog h2 { font-family: var(--font-heading); }

.viewer { width: min(100vw - 1rem, max(100dvh - 11rem, 20rem)); max-width: none; max-height: calc(100dvh - 1rem); padding: 0.75rem; text-align: center; }
.viewer img { display: block; width: 100%; aspect-ratio: 1; }
.viewer > .row { justify-content: center; }

@keyframes dawn { from { opacity: 0; } }

@media (max-aspect-ratio: 1/1) {
  .age { top: 0; left: 47vw; width: 51vw; height: 26%; align-content: center; font-size: clamp(11px, 2.4vw, 18px); }
  .age h1 { font-size: min(5.2vw, 3.6vh); }
  .controls { left: 0; bottom: 0; width: 100vw; padding: 0.7rem 0.5rem; font-size: 13px; background: #17404e; }
  .unkept { inset: auto 1rem 6rem; text-align: center; }
}

@media (orientation: landscape) and (max-width: 1200px) {
  .controls svg { display: none; }
}

@media (max-height: 480px), (orientation: landscape) and (max-width: 900px) {
  .controls > .row > button { min-height: 1.7rem; padding: 0 0.4rem; font-size: 12px; }
  .age, .controls { gap: 0.25em; line-height: 1.25; }
}

/* A phone that's held sideways has no room for the hint, or for a second row of buttons. */
@media (orientation: landscape) and (max-height: 340px) {
  .hint { display: none; }
  .controls { bottom: 1.5%; }
  .controls > .row { flex-wrap: nowrap; --gap: 2px; }
  .controls > .row > button { min-height: 24px; padding: 0 3px; font-size: 11px; }
}
