@import "stet/look";

@palette { color: #3fb8c4; gray: cool }

:root {
  --font-heading: "Iowan Old Style", Palatino, Georgia, serif;
  --radius: 10px;
}

html, body { margin: 0; height: 100%; overflow: hidden; background: #0b1430; }
canvas { position: fixed; inset: 0; width: 100%; height: 100%; touch-action: none; }
canvas.over-lamp { cursor: grab; }
.no-gpu { position: fixed; inset: 45% 1rem auto; text-align: center; }

.glass {
  background: rgb(9 16 38 / 85%);
  border: 1px solid rgb(255 255 255 / 12%);
  border-radius: 14px;
  pointer-events: auto;
}

/* These lie over the map, and let the pointer through to it. */
.scoreboard, .toolbar, .caption, .label, .pin, .troubles, .key-cursor { position: fixed; color: #eef3ff; pointer-events: none; user-select: none; }

.scoreboard {
  inset: 0 0 auto;
  display: flex;
  justify-content: space-between;
  gap: 0.4rem 2rem;
  padding: 0.8rem 1.4rem 2rem;
  background:
    radial-gradient(45% 100% at 0 0, rgb(6 10 32 / 65%), transparent),
    radial-gradient(45% 100% at 100% 0, rgb(6 10 32 / 65%), transparent);
  text-shadow: 0 1px 4px rgb(6 10 32 / 80%);
}

.scoreboard h1 { margin: 0; font: italic 500 1.6rem/1.15 var(--font-heading); }
.scoreboard p { margin: 0; color: inherit; font-size: 0.85rem; font-variant-numeric: tabular-nums; }
.scoreboard .figures { flex: none; }
.scoreboard dl { display: flex; gap: 1.5rem; margin: 0; }
.scoreboard dl div { display: flex; flex-direction: column-reverse; justify-content: flex-end; text-align: center; }
.scoreboard dt { color: inherit; font-size: 0.75rem; }
.scoreboard dd { margin: 0; font-size: 1.5rem; line-height: 1.2; font-variant-numeric: tabular-nums; }
/* Its buttons are on the right, since on the left they could lie over the pier's lamp. */
.season { display: flex; align-items: center; justify-content: flex-end; gap: 0.4rem; margin-top: 0.3rem; font-size: 0.85rem; }
.season span, .rescues { padding: 0.1rem 0.6rem; border-radius: 1rem; background: rgb(9 16 38 / 60%); color: #ffdc94; white-space: nowrap; }
.rescues { display: inline-block; margin-top: 0.3rem; color: #ffa184; font-size: 0.85rem; }
.season button { background: rgb(9 16 38 / 70%); color: inherit; pointer-events: auto; }
.swimming dd { color: #7fe9ee; }
.waiting dd { color: #ffa184; }
.people dd { color: #ffdc94; }

.toolbar { inset: auto 0.5rem 0.6rem; display: grid; justify-items: center; gap: 0.3rem; }
.toolbar .glass { display: flex; align-items: center; gap: 0.15rem; padding: 0.25rem; }
.toolbar button { color: inherit; }
.toolbar [aria-pressed="true"] { background: #ffdc94; color: #1c1630; }
.sand { width: 5rem; color: #ffdc94; text-align: center; font-variant-numeric: tabular-nums; }

/* Words on a dark pill. */
.toolbar p, .caption, .label { margin: 0; border-radius: 1rem; background: rgb(9 16 38 / 80%); text-align: center; }
.toolbar p, .caption { padding: 0.1rem 0.7rem; font-size: 0.85rem; }

/* --x and --y are the point that it's pinned to, and --dx and --dy lead from there to its corner. */
.caption, .pin { left: var(--x); top: var(--y); translate: var(--dx) var(--dy); }

.on-screen {
  translate:
    clamp(2px - var(--x), var(--dx), 100vw - 2px - var(--x) - 100%)
    clamp(2px - var(--y), var(--dy), 100dvh - 2px - var(--y) - 100%);
}

.caption { --dx: -50%; --dy: calc(-100% - 4px); width: max-content; max-width: calc(100vw - 4px); }
.pin { --dx: 0px; --dy: -50%; margin: 0; padding: 0 0.45rem; border-radius: 1rem; background: #ffdc94; color: #1c1630; font-size: 0.7rem; font-weight: 600; white-space: nowrap; }
.pin.west { --dx: -100%; }
.key-cursor { width: 10px; height: 10px; translate: -50% -50%; border: 2px solid; border-radius: 50%; outline: 1px solid #0b1430; }

/* labels.stet gives its size and the middle of its bottom edge in pixels, so its type is in pixels too. */
.label { translate: -50% -100%; font-size: 13.5px; white-space: nowrap; }
.label .swatch { width: 10px; height: 10px; margin-right: 6px; }

/* These lie over the sky and the open sea, where there are no tracks. */
.report, .troubles {
  --top: 6.2rem;
  position: fixed;
  inset: var(--top) 1.2rem auto auto;
  max-height: calc(100dvh - var(--top) - 4rem);
  overflow-y: auto;
  padding: 0.6rem 0.9rem;
  color: #eef3ff;
  font-size: 0.8rem;
  animation: appear 0.6s ease-out;
}

.report { width: 27rem; }
.report footer button:not(.primary) { background: rgb(255 255 255 / 15%); }
.troubles { display: flex; align-items: start; width: 22rem; padding-right: 0.4rem; border-color: #ffa184; }
.troubles p { flex: 1; margin: 0; }
.troubles strong { color: #ffa184; }
.troubles button { pointer-events: auto; }

@keyframes appear { from { opacity: 0; } }

.report header, .report footer { display: flex; align-items: center; gap: 0.4rem; }
.report h2 { flex: 1; margin: 0; font: 500 1.3rem/1.3 var(--font-heading); }
.report p { flex: 1; margin: 0; line-height: 1.2; }
.report ul { display: flex; flex-wrap: wrap; gap: 0 0.9rem; margin: 0.3rem 0 0.5rem; padding: 0; list-style: none; }
.report li { margin: 0; }
.stars { color: #ffdc94; font-size: 1.2rem; }
.swatch { display: inline-block; width: 0.65rem; height: 0.65rem; margin-right: 0.35rem; border-radius: 50%; outline: 1px solid rgb(255 255 255 / 50%); }

/* A refused rescue's toast mustn't cover Pause. */
.toasts { --toasts-inset: auto 1rem 4.2rem auto; }

dialog { width: min(40rem, 100vw - 2rem); max-width: none; background: #0f1834; }
dialog h2 { outline: none; }
.summary { width: min(26rem, 100vw - 1rem); }
.summary h2 { font: 500 1.4rem/1.2 var(--font-heading); }
.summary :is(th, td) { height: auto; padding: 0.15rem 0.5rem; background: #0f1834; box-shadow: none; }
.summary dl { display: flex; justify-content: space-between; margin: 0; text-align: center; }
.summary dt { font-size: 0.75rem; }
.summary dd { margin: 0; color: #ffdc94; font-size: 1.3rem; }
.summary p { margin: 0; text-align: center; }
dl.shortcuts { display: block; columns: 14rem; column-gap: 2rem; }

/* The season's buttons are taller for a finger. */
@media (any-pointer: coarse) {
  .report, .troubles { --top: 6.6rem; }
}

/* There's room for the report between the title and the sun. */
@media (min-width: 1160px) {
  .report { --top: 0.6rem; right: auto; left: max(16.7rem, 54% - 27rem); }
}

@media (max-width: 840px) {
  .scoreboard h1, .scoreboard dd { font-size: 1.15rem; }
  .scoreboard dl { justify-content: space-between; gap: 0.6rem; }
  .scoreboard dt { font-size: 0.65rem; }
}

/* A sideways phone has no height to spare. The hint keeps to one line, so that the room that
   camera.stet leaves for it does for every tool. */
@media (orientation: landscape) and (height < 600px) and (width > 600px) {
  .toolbar { bottom: 0.3rem; gap: 0.15rem; }
  .toolbar .glass { padding: 0.15rem; }
  .toolbar p { font-size: min(0.8rem, 2vw); white-space: nowrap; }
}

/* The pier's lamp then takes a drag to find. */
@media (height <= 480px) {
  .toolbar .narrow-only { display: inline; }
}

@media (max-width: 600px) {
  .report, .troubles { --top: 9rem; inset-inline: 0.6rem; width: auto; }
  .toasts { --toasts-inset: auto 0.6rem 4.2rem 0.6rem; }
  .scoreboard { flex-direction: column; padding-inline: 0.8rem; background: linear-gradient(rgb(6 10 32 / 70%) 70%, transparent); }
  .scoreboard dl { gap: 0.3rem; }
  .season span { margin-right: auto; font-size: 0.75rem; }
  .season button { padding-inline: 0.5rem; }
  .rescues { position: absolute; top: 0.8rem; right: 0.8rem; margin: 0; font-size: 0.75rem; }
  .toolbar .glass { width: min(100%, 24rem); }
  .toolbar button:not(.icon) { flex: 1; padding-inline: 0; }
  .toolbar button:not(.icon) svg { display: none; }
  .sand { width: 2.6rem; line-height: 1.1; }
}
