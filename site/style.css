@import "stet/look";
@import "./layouts.css";

@palette { color: #b92b3a; gray: warm }

:root {
  color-scheme: light;
  background: var(--cream);
  --cream: #fff6e3;
  --cranberry: #b92b3a;
  --pine: #1f6f5c;
  --biscuit: #f1dfbb;
  --gold: #ffd45e;
  --chalk: #2456b3;
  --pencil: #5f6673;
  --ink: #3a2a26;
  --radius: 12px;
  --font-sans: ui-rounded, "Trebuchet MS", system-ui, sans-serif;
  --font-heading: Rockwell, "Roboto Slab", Georgia, "DejaVu Serif", serif;
}

body { margin: 0; color: var(--ink) }

.banner {
  display: flex;
  align-items: center;
  gap: 4px;
  padding: 8px 20px 20px;
  color: var(--cream);
  background: url(./hem.svg) bottom / 24px 14px repeat-x, url(./knit.svg) 0 0 / 12px 10px, var(--cranberry);
}

.banner h1 { margin: 0 auto 0 0; font-size: 1.55rem; line-height: 1.5; text-shadow: 0 2px 0 #7d1825 }

.stage { position: relative; background: #47609a }
.stage canvas { position: absolute; inset: 0; width: 100%; height: 100% }
#yard { touch-action: none; user-select: none; -webkit-tap-highlight-color: transparent }
#yard.can-go { cursor: pointer }
#yard:focus-visible { outline: 3px solid var(--gold); outline-offset: -9px }

.planning-frame { position: absolute; inset: 0; border: 6px solid var(--chalk); text-align: center; line-height: 0; pointer-events: none }
.planning-frame b { display: inline-block; padding: 0 1.2em 0.3em; border-radius: 0 0 12px 12px; color: #fff; background: var(--chalk); font-size: clamp(0.75rem, 2.6vmin, 1.25rem); line-height: 1.1 }

.banner button { color: inherit; background: none; font-weight: 700 }
.banner button:hover { background: rgb(0 0 0 / 0.2) }
.banner button:focus-visible { outline-color: var(--cream) }
.banner svg { width: 20px; height: 20px }

dialog { border-radius: 20px; color: var(--ink); background: var(--cream) }
dialog::backdrop { background: rgb(20 30 65 / 0.6) }
dialog > header { display: flex; align-items: center; justify-content: space-between; gap: 12px }
dialog h2 { margin: 0; color: var(--cranberry); font-size: 1.5rem }

.bones { display: inline-flex; gap: 0.15em }
.bones svg { width: 1em; height: 1em; color: #d3c2a2 }
.bones .earned { color: #96600c; fill: var(--gold) }
