@import "stet/look";

@palette { color: #f2c230; gray: warm }

:root {
  --radius: 6px;
  --font-ticket: Menlo, "DejaVu Sans Mono", Consolas, "Liberation Mono", monospace;
  --paper: #fffdf7;
  --canary: #ffeb99;
  --ink: #241c1a;
  --faded-ink: #6b605a;
  --red-ink: #c42b1c;
  --highlighter: #4de1ff;
}

/* The frame */

.studio {
  display: grid;
  grid-template:
    "masthead bench" auto
    "words    bench" minmax(9rem, 3fr)
    "queue    bench" minmax(8rem, 2fr)
    / 21rem minmax(0, 1fr);
  gap: 1rem 1.75rem;
  height: 100dvh;
  min-height: 33rem;
  padding: 1rem 1.25rem;
}

h1, h2, p { margin: 0 }

.masthead { grid-area: masthead }

.masthead h1 {
  font: bold 0.95rem/1.2 var(--font-ticket);
  letter-spacing: 0.2em;
  text-transform: uppercase;
}

.masthead h1 span {
  display: block;
  width: fit-content;
  margin-top: 0.4rem;
  padding: 0.3rem 1.1rem;
  background: var(--canary);
  color: var(--ink);
  font-size: 1.9rem;
  letter-spacing: 0.04em;
  rotate: -1.5deg;
  mask:
    conic-gradient(from 45deg at left, #000 90deg, #0000 0) left / 51% 9px repeat-y,
    conic-gradient(from 225deg at right, #000 90deg, #0000 0) right / 51% 9px repeat-y;
}

.masthead p {
  margin-top: 0.8rem;
  color: var(--muted-foreground);
}

/* The words */

.words {
  grid-area: words;
  display: flex;
  flex-direction: column;
  gap: 0.4rem;
}

.words header {
  display: flex;
  align-items: center;
  gap: 0.3rem;
}

.words label {
  margin-inline-end: auto;
  font-weight: 600;
}

.words textarea {
  flex: 1;
  field-sizing: fixed;
  max-height: none;
  padding: 0.75rem;
  background: var(--paper);
  color: var(--ink);
  color-scheme: light;
  font: 0.85rem/1.55 var(--font-ticket);
  resize: none;
}

.words textarea::placeholder { color: var(--faded-ink) }

/* The queue hangs from a printer's slot. */

.printer {
  grid-area: queue;
  display: flex;
  flex-direction: column;
}

.printer header {
  display: flex;
  flex-wrap: wrap;
  align-items: center;
  justify-content: space-between;
  padding: 0.55rem 0.75rem;
  border-bottom: 5px solid #000;
  border-radius: 10px 10px 4px 4px;
  background: #3a3532;
}

.printer h2 {
  display: flex;
  align-items: center;
  gap: 0.4rem;
  font-size: 0.875rem;
}

#tally {
  color: #9fe3b0;
  font-size: 0.8rem;
  font-variant-numeric: tabular-nums;
}

.waiting #tally { color: var(--canary) }

.slip {
  display: flex;
  flex-direction: column;
  gap: 0.4rem;
  min-height: 0;
  margin: -2px 0.6rem 0;
  padding: 0.8rem 0.75rem 1rem;
  background: linear-gradient(#0005, #0000 10px) var(--paper);
  color: var(--ink);
  color-scheme: light;
  mask: conic-gradient(from -45deg at bottom, #000 90deg, #0000 0) 50% / 12px 100%;
}

.advice {
  color: var(--faded-ink);
  font-size: 0.8rem;
}

.advice strong { color: var(--red-ink) }

#queue {
  overflow-y: auto;
  font: 0.85rem/1.55 var(--font-ticket);
  overflow-wrap: anywhere;
  white-space: pre-wrap;
}

#queue > span { display: block }

#queue mark {
  background: var(--canary);
  color: inherit;
  font-weight: bold;
}

/* The poster */

.bench {
  grid-area: bench;
  display: flex;
  flex-direction: column;
  gap: 0.75rem;
}

.toolbar {
  display: flex;
  flex-wrap: wrap;
  gap: 0.4rem;
}

.tools {
  display: flex;
  flex-wrap: wrap;
  align-items: center;
  justify-content: space-between;
  gap: 0.4rem;
}

.tools button { padding-inline: 0.45rem }

.strip-chooser, .strip-buttons {
  display: flex;
  align-items: center;
}

.strip-chooser button { color: inherit }

.strip-buttons [aria-pressed="true"] { background: var(--highlighter); color: var(--ink) }

#selected {
  min-width: 5.5rem;
  font-size: 0.8rem;
  font-variant-numeric: tabular-nums;
  text-align: center;
}

.stage {
  flex: 1;
  container-type: size;
  position: relative;
  display: grid;
  place-items: center;
}

.shape-wide { --aspect: 4 / 3 }
.shape-square { --aspect: 1 }
.shape-tall { --aspect: 3 / 4 }

#poster, #aids {
  grid-area: 1 / 1;
  width: min(100cqw, 100cqh * var(--aspect));
  height: auto;
}

#poster {
  border-radius: 3px;
  box-shadow: 0 10px 40px #0008;
  cursor: crosshair;
  touch-action: none;
  user-select: none;
  -webkit-user-select: none;
}

/* A touch that starts on a shape would be lost when that shape is replaced. */
#poster * { pointer-events: none }

.tool-move #poster { cursor: move }
.tool-bend #poster { cursor: grab }
.tool-cut #poster { cursor: cell }

#aids {
  pointer-events: none;
  user-select: none;
  -webkit-user-select: none;
}

#aids path {
  stroke-linejoin: round;
  vector-effect: non-scaling-stroke;
}

.outline { fill: none; stroke: var(--ink); stroke-width: 3.5px }
.outline path + path { stroke: var(--highlighter); stroke-width: 2px }

.marker path { fill: var(--ink); stroke: var(--paper); stroke-width: 1.5px }
.marker text { fill: var(--paper); font: bold 20px var(--font-ticket); text-anchor: middle }
.marker.selected path { fill: var(--highlighter); stroke: var(--ink) }
.marker.selected text { fill: var(--ink) }

/* On a small sheet, a marker would be too small to read. */
@container (width < 35rem) or (height < 26rem) {
  .marker > g { scale: 1.6 }
}

.invitation {
  position: absolute;
  padding: 0.7rem 1.2rem;
  border: 2px dashed #fffa;
  background: #0005;
  color: #fff;
  font: bold clamp(0.8rem, 2.4cqw, 1.3rem) var(--font-ticket);
  rotate: -3deg;
  pointer-events: none;
}

/* A word is red while its ink is fresh, which shows the ones that have just moved. */
.word { animation: dry 0.9s ease-in }

@keyframes dry {
  from { fill: #f0321a }
}

/* The controls below the poster */

.style-controls {
  display: flex;
  flex-wrap: wrap;
  align-items: center;
  justify-content: center;
  gap: 0.6rem 1.1rem;
  font-size: 0.8rem;
}

.style-controls label {
  font-size: inherit;
  white-space: nowrap;
}

.swatches, .width {
  display: flex;
  align-items: center;
  gap: 0.4rem;
}

.swatches button {
  width: 1.5rem;
  height: 1.5rem;
  min-width: 0;
  min-height: 0;
  padding: 0;
  border: 1px solid #fff5;
  border-radius: 50%;
}

.swatches button[aria-pressed="true"] { box-shadow: 0 0 0 2px var(--background), 0 0 0 4px var(--paper) }

.width input { width: 6rem }

/* In a narrow window the parts are stacked, and the page scrolls. */

@media (width < 56rem) {
  .studio {
    grid-template: "masthead" "bench" "queue" "words" 16rem / minmax(0, 1fr);
    height: auto;
    padding: 1rem;
  }

  .stage {
    flex: none;
    max-height: 85svh;
    width: 100%;
    aspect-ratio: var(--aspect);
  }

  .slip { max-height: 11rem }
}

@media (width < 35rem) {
  .toolbar > button { flex: 1 1 30%; padding-inline: 0.3rem }
  .toolbar > .ghost { order: 1 }

  /* The strip's buttons go under the sheet, so that all of that is on a phone's first screen. */
  .tools { display: contents }
  .strip-chooser, .strip-buttons { order: 1; justify-content: center }
  .style-controls { order: 2 }
  .tools .segmented, .strip-buttons { width: 100% }
  .tools .segmented button, .strip-buttons button { flex: 1; padding-inline: 0.2rem }
  .strip-buttons { flex-wrap: wrap; gap: 0.2rem }
  .strip-buttons button { flex-basis: 30% }
}
