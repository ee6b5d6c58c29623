@import "stet/look";

@palette { color: #178a5c; gray: warm }

:root {
  --font-mono: ui-monospace, "SF Mono", "Cascadia Mono", Menlo, Consolas, "DejaVu Sans Mono", monospace;
  --far: #ff5d5d;
  --far-text: #c22f35;
  --desk: #f4f1e9;
  --shelf: #fff3cf;
  --shelf-edge: #e2b84d;
}

@media (prefers-color-scheme: dark) {
  :root { --far-text: var(--far); --desk: #141513; --shelf: #2f2711; --shelf-edge: #7a6220; }
}

html, body { background: var(--desk); }

.kind-code { --kind: #8fc1f7; }
.kind-graphics { --kind: #f6b877; }
.kind-music { --kind: #d3aef5; }
.kind-level { --kind: #9fdd94; }
.kind-data { --kind: #ddd8c8; }

.wire-far_call { --wire: var(--far); }
.wire-near_call, .wire-near_fetch { --wire: white; }
.wire-far_fetch { --wire: #2fd8ff; }
.wire-reading { --wire: #ffe14d; }

.swatch { display: inline-block; flex: none; width: 10px; height: 10px; border-radius: 2px; background: var(--kind); box-shadow: inset 0 0 0 1px #0003; }
.mono { font-family: var(--font-mono); font-size: 0.92em; }

.page { max-width: 1560px; margin-inline: auto; padding: 12px 24px 48px; }

.top { display: flex; flex-wrap: wrap; align-items: center; justify-content: space-between; gap: 8px; margin-bottom: 12px; }
.top h1 { display: flex; align-items: center; gap: 10px; margin: 0; font: 700 19px var(--font-mono); letter-spacing: -0.03em; }
.top h1 svg { width: 26px; height: 26px; color: var(--primary-text); }

.bench {
  display: grid;
  grid-template: "overview sidebar" auto "cartridge sidebar" auto "sheets sidebar" 1fr / minmax(0, 1fr) 330px;
  gap: 14px 22px;
  padding: 0;
}

.overview { grid-area: overview; display: flex; flex-wrap: wrap; align-items: center; justify-content: space-between; gap: 12px; }
.cartridge { grid-area: cartridge; }

.sheets {
  --code-max-height: 70vh;
  grid-area: sheets;
  padding: 6px 16px 16px;
  border: 1px solid var(--border);
  border-radius: 12px;
  background: var(--background);
}

.sheets [role="tabpanel"] { padding-top: 14px; }
.sheets tbody :is(td, th) { height: auto; padding-block: 5px; }
.sheets .segmented { flex: 0 1 auto; flex-wrap: wrap; height: auto; }

.tools { display: flex; flex-wrap: wrap; align-items: center; gap: 6px; }
.pack { padding-inline: 26px; }

.standing { margin-bottom: 10px; }
.standing p { margin: 0; }

/* These may hold a name of any length. */
#status, .toast, .problem { overflow-wrap: anywhere; }

.unfinished {
  display: grid;
  grid-template-columns: minmax(0, 1fr) auto;
  align-items: center;
  gap: 2px 16px;
  padding: 10px 16px;
  border: 1px solid var(--shelf-edge);
  border-radius: 12px;
  background: var(--shelf);
}

.unfinished > p { font-weight: 600; }
.unfinished > button { grid-area: 1 / 2 / 3; }
#shelf { max-height: 130px; margin: 0; padding: 0; overflow-y: auto; list-style: none; font-size: 13px; }

.sidebar {
  grid-area: sidebar;
  position: sticky;
  top: 12px;
  display: grid;
  align-self: start;
  gap: 12px;
  max-height: calc(100dvh - 24px);
  overflow-y: auto;
}

.panel {
  display: grid;
  grid-template-columns: minmax(0, 1fr);
  gap: 10px;
  padding: 16px;
  border: 1px solid var(--border);
  border-radius: 12px;
  background: var(--card);
  font-size: 13.5px;
}

.panel :is(h2, h3, p) { margin: 0; overflow-wrap: anywhere; }
.panel h2 { font-size: 15px; }
.panel h3 { color: var(--muted-foreground); font-size: 11px; letter-spacing: 0.06em; text-transform: uppercase; }

.details header { display: flex; align-items: center; justify-content: space-between; }
.details h2 { font: 700 17px var(--font-mono); }
.resize { display: grid; grid-template-columns: minmax(0, 1fr) auto; gap: 6px; }
.links { padding-top: 10px; border-top: 1px solid var(--border); }

.lines { max-height: 560px; margin: 0; padding: 0; overflow-y: auto; list-style: none; font-size: 13px; }
.lines li { display: flex; align-items: baseline; justify-content: space-between; gap: 8px; padding-block: 4px; }
.lines li > :last-child { flex: none; color: var(--muted-foreground); }
.metered { background: linear-gradient(var(--far), var(--far)) left bottom no-repeat; }
#moves { max-height: 250px; }

.piece-link { display: inline; overflow-wrap: anywhere; text-align: start; }
.piece-link:hover { text-decoration: underline; }
.piece-link .swatch { margin-right: 5px; }

/* A table would squeeze a name that may wrap, when it could scroll sideways instead. */
.sheets .piece-link { white-space: nowrap; }

dialog { width: min(34rem, 100vw - 20px); }
dialog:has(textarea) { width: min(46rem, 100vw - 20px); --code-max-height: 50vh; --code-min-height: 30vh; }
.pair { display: grid; grid-template-columns: repeat(2, minmax(0, 1fr)); gap: 12px; }
.picker { display: grid; gap: 6px; }
.rate { display: grid; grid-template-columns: minmax(0, 1fr) 6rem auto; align-items: center; gap: 8px; margin-top: -8px; font-weight: 400; }
.rate > * { grid-column: auto; overflow-wrap: anywhere; }

@media (width < 1200px) {
  .bench { grid-template: "overview" "cartridge" "sidebar" "sheets" / minmax(0, 1fr); }
  .sidebar { position: static; max-height: none; }

  /* There's no room beside the board, so the details lie over the bottom of the window. */
  .details {
    position: fixed;
    inset: auto 8px 8px auto;
    z-index: 5;
    width: min(374px, 100vw - 16px);
    max-height: 42dvh;
    overflow-y: auto;
    box-shadow: 0 4px 24px #0006;
  }

  .page:has(.details) { padding-bottom: 45dvh; }
}

@media (width < 520px) {
  .page { padding-inline: 10px; }
}
