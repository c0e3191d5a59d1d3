.panel {
  display: flex;
  flex-direction: column;
  gap: 18px;
  padding: 22px;
  overflow-y: auto;
}

header { display: flex; align-items: start; justify-content: space-between; gap: 12px }
hgroup { display: block }
h2 { margin: 0; font-size: 1.35rem; line-height: 1.2 }

hgroup p, dt {
  margin: 0 0 2px;
  color: #80655a;
  font-size: 0.72rem;
  font-weight: 700;
  letter-spacing: 0.08em;
  text-transform: uppercase;
}

.count { display: flex; gap: 14px; margin: 0; text-align: center }
.count div { display: block }
.count dd { margin: 0; font-size: 1.35rem; font-weight: 800; line-height: 1.2; font-variant-numeric: tabular-nums }

ol, ul { margin: 0; padding: 0; list-style: none }
li { margin: 0 }

.sweater { display: flex; flex: none; overflow: hidden; border-radius: 18px }

.sweater li {
  flex: 1;
  color: var(--cream);
  background: var(--cranberry);
  font-size: 1.1rem;
  font-weight: 800;
  line-height: 36px;
  text-align: center;
  transition: background-color 0.15s, color 0.15s;
}

.sweater li:nth-child(even) { background: var(--pine) }
.sweater li.in-gap { color: var(--ink); background: var(--gold) }

.words { display: grid; gap: 8px }
.words li { display: flex; align-items: center; gap: 4px }
.words small { margin-left: 4px; color: var(--cranberry); font-size: 0.8rem }
.words :global(svg) { width: 24px; height: 24px; margin-left: 4px; color: var(--pine); stroke-width: 3 }

.words b {
  display: grid;
  flex: none;
  place-content: center;
  width: 34px;
  height: 34px;
  border: 2.5px solid;
  border-radius: 7px;
  background: #fff;
  font-size: 1.15rem;
  transition: background-color 0.2s;
}

.words b.gap { border-style: dashed; background: none }
.hinted { opacity: 0.45 }
.words .is-word b { border-style: solid; background: #ffe9a3 }

.remark { margin: 0 0 auto; line-height: 1.45 }

.controls { display: grid; gap: 16px }
.controls button { touch-action: manipulation }

.arrows { display: grid; grid-template: ". up ." 48px "left down right" 48px / 56px 56px 56px; gap: 6px; justify-content: center }
.arrows button { height: auto; padding: 0; border: 0; color: var(--cream); background: var(--pine); box-shadow: 0 3px 0 #124638 }
.arrows button:active { translate: 0 2px; box-shadow: 0 1px 0 #124638 }
.arrows :global(svg) { width: 24px; height: 24px; stroke-width: 2.6 }
.to-up { grid-area: up }
.to-down { grid-area: down }
.to-left { grid-area: left }
.to-right { grid-area: right }

.buttons { display: flex; gap: 8px }
.buttons button { flex: auto; min-height: 44px; padding-inline: 10px; font-weight: 700 }
