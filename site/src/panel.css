/* The panel at its full size. ../layouts.css fits it to the window. */
.panel {
  display: flex;
  flex-direction: column;
  gap: 18px;
  padding: 22px;
  overflow-y: auto;
}

header { display: flex; align-items: start; justify-content: space-between; gap: 12px }
hgroup { display: block }
h2 { margin: 0; font-size: 1.35rem; line-height: 1.2 }

hgroup p, dt {
  margin: 0 0 2px;
  color: #80655a;
  font-size: 0.72rem;
  font-weight: 700;
  letter-spacing: 0.08em;
  text-transform: uppercase;
}

.count { display: flex; gap: 14px; margin: 0; text-align: center }
.count div { display: block }
.count dd { margin: 0; font-size: 1.35rem; font-weight: 800; line-height: 1.2; font-variant-numeric: tabular-nums }

ol, ul { margin: 0; padding: 0; list-style: none }
li { margin: 0 }

.sweater { display: flex; flex: none; overflow: hidden; border-radius: 18px }

.sweater li {
  flex: 1;
  color: var(--cream);
  background: var(--cranberry);
  font-size: 1.1rem;
  font-weight: 800;
  line-height: 36px;
  text-align: center;
  transition: background-color 0.15s, color 0.15s;
}

.sweater li:nth-child(even) { background: var(--pine) }
.sweater li.in-gap { color: var(--ink); background: var(--gold) }

/* Her head comes first here, so the stripes begin one place later. */
.parts li:nth-child(even):not(.in-gap) { background: var(--cranberry) }
.parts li:nth-child(odd):not(.in-gap) { background: var(--pine) }
.parts li:first-child:not(.in-gap) { background: #a3562a }
.parts li.unplanned { opacity: 0.4 }
.parts button { display: grid; place-content: center; width: 100%; height: 100%; min-height: 0; padding: 0; border-radius: 0; color: inherit; background: none; font: inherit; opacity: 1 }
.parts button[aria-pressed="true"] { color: var(--chalk); background: #fff; box-shadow: inset 0 0 0 3px var(--chalk) }
.parts li:first-child button { border-radius: 18px 0 0 18px }
.parts li:last-child button { border-radius: 0 18px 18px 0 }
.parts button:focus-visible { outline: 3px solid var(--gold); outline-offset: -3px }

.words { display: grid; gap: 8px }
.words li { display: flex; align-items: center; gap: 4px }
.words small { margin-left: 4px; color: var(--cranberry); font-size: 0.8rem }
.words :global(svg) { width: 24px; height: 24px; margin-left: 4px; color: var(--pine); stroke-width: 3 }

.words b {
  display: grid;
  flex: none;
  place-content: center;
  width: 36px;
  height: 36px;
  border: 2.5px solid;
  border-radius: 7px;
  background: #fff;
  font-size: 1.25rem;
  transition: background-color 0.2s;
}

.words b.gap { border-style: dashed; background: none }
.hinted { opacity: 0.45 }
.planned { color: var(--pencil); font-style: italic; font-weight: 400 }
.words .is-word b { border-style: solid; background: #ffe9a3 }

.remark {
  margin: 0 0 auto;
  padding: 12px 14px;
  border-radius: 12px;
  background: var(--remark, #f8ead0);
  font-size: 1rem;
  line-height: 1.4;
}

.controls { display: grid; gap: 16px }
.controls button { touch-action: manipulation }

.arrows { display: grid; grid-template: ". up ." 48px "left down right" 48px / 56px 56px 56px; gap: 6px; justify-content: center }
.arrows button { height: auto; padding: 0; border: 0; color: var(--cream); background: var(--pine); box-shadow: 0 3px 0 #124638 }
.arrows button:active { translate: 0 2px; box-shadow: 0 1px 0 #124638 }
.arrows :global(svg) { width: 24px; height: 24px; stroke-width: 2.6 }
.to-up { grid-area: up }
.to-down { grid-area: down }
.to-left { grid-area: left }
.to-right { grid-area: right }
.arrows .corner { grid-area: 1 / 3; color: var(--chalk); background: #fff; font-size: 0.68rem; font-weight: 700; line-height: 1.15; white-space: normal }

.buttons { display: flex; gap: 8px }
.buttons button { flex: auto; min-height: 44px; padding-inline: 10px; background: var(--biscuit); font-weight: 700 }
.buttons button:enabled:hover { background: var(--gold) }
.arrows + .buttons button { flex-direction: column; gap: 2px; padding: 0; font-size: 0.8rem; line-height: 1.1 }

.planning { --remark: #fff; --biscuit: #fff; background: #dfeafc }
.planning .arrows button { box-shadow: 0 3px 0 #17356f }
.planning .arrows button:not(.corner), .buttons button[aria-pressed="true"]:enabled { color: #fff; background: var(--chalk) }
