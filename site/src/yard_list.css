.yard-list { width: min(720px, 100vw - 24px); max-width: none }

#total { margin: 0 0 0 auto; color: #80655a; font-weight: 700 }

.numbered { display: grid; grid-template-columns: repeat(auto-fill, minmax(190px, 1fr)); gap: 8px }

.tile {
  display: grid;
  grid-template: "mark title" auto "mark bones" auto / auto 1fr;
  align-items: center;
  gap: 0 10px;
  width: 100%;
  padding: 7px 10px;
  border: 2px solid #ecdcbc;
  border-radius: 12px;
  background: #fffdf7;
  text-align: start;
}

.tile:hover { border-color: #dba62c }
.tile[aria-current] { border-color: var(--cranberry) }
.title { font-size: 0.88rem; font-weight: 700; line-height: 1.25 }

.tile b {
  display: grid;
  grid-area: mark;
  place-content: center;
  width: 36px;
  height: 36px;
  border: 3px solid;
  border-radius: 8px;
  color: #2a69bd;
}

.done b { color: var(--pine); background: #ffe9a3 }

.endless { display: grid; grid-template-columns: repeat(auto-fit, minmax(250px, 1fr)); gap: 14px }
section { display: grid; grid-template-rows: auto 1fr; gap: 6px; margin: 0; padding: 0; border: 0 }
h3 { margin: 0; font-size: 1rem }
.sizes { display: flex; gap: 8px }
.sizes button { flex: 1; height: auto; min-height: 48px; background: var(--biscuit); font-weight: 700 }
.sizes button:hover { background: var(--gold) }
