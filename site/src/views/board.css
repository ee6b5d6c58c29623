.board {
  position: relative;
  margin-bottom: 26px;
  padding: 18px 10px 12px;
  border-radius: 14px;
  color: #e7f3ec;
  background:
    radial-gradient(circle, #ffffff14 1px, transparent 1.5px) 0 0 / 14px 14px,
    linear-gradient(160deg, #14573f, #0c3a2c);
  box-shadow: inset 0 0 0 2px #ffffff18;
}

/* The edge connector. */
.board::after {
  content: "";
  position: absolute;
  inset: calc(100% - 2px) 7% auto;
  height: 26px;
  border: solid #0d3e2f;
  border-width: 2px 8px 4px;
  border-radius: 0 0 7px 7px;
  background: linear-gradient(90deg, #0d3e2f 18%, #e3ba55 0, #b98c2c 82%, #0d3e2f 0) 0 0 / 16px 100% round;
}

.banks { position: relative; user-select: none; }

.bank {
  position: absolute;
  border-radius: 5px;
  background: #1b1e24;
  box-shadow: 0 3px 8px #0007, inset 0 1px #ffffff24;
  transition: opacity 0.2s;
}

/* The chip's legs. */
.bank::before, .bank::after {
  content: "";
  position: absolute;
  inset-block: 13px;
  width: 4px;
  background: repeating-linear-gradient(#93a39f 0 6px, transparent 0 18px);
}

.bank::before { right: 100%; }
.bank::after { left: 100%; }
.bank.fixed { background: #332b19; }

.bank-label {
  display: grid;
  place-content: center;
  gap: 0;
  width: 100%;
  color: inherit;
  font: 12px / 1.35 var(--font-mono);
  text-align: center;
  white-space: nowrap;
}

.bank-label strong { font: 650 13px / 1.35 var(--font-sans); }
.bank-label em { color: #f0c862; font-size: 11px; font-style: normal; }
.bank-label small { color: #a9b3bf; font-size: 10.5px; }
.bank-label .free { color: #8fe3b4; }

.memory {
  margin-inline: 5%;
  background: repeating-linear-gradient(135deg, #ffffff0d 0 1px, transparent 0 6px), #0b0d11;
}

.block {
  position: absolute;
  display: flex;
  align-items: center;
  justify-content: center;
  gap: 2px;
  min-height: 1px;
  padding: 0 2px;
  overflow: hidden;
  border: 0;
  border-radius: 2px;
  color: #10131a;
  background: var(--kind);
  box-shadow: inset 0 -1px #0008, inset 0 1px #fff5;
  font: 500 11px / 1.1 var(--font-sans);
  letter-spacing: -0.02em;
  transition: left 0.7s, top 0.7s, height 0.3s, opacity 0.2s;
}

.block span { overflow: hidden; text-overflow: ellipsis; white-space: nowrap; }
.block :global(svg) { flex: none; width: 10px; height: 10px; fill: currentColor; }

.block.loose { cursor: grab; }
.block:hover { filter: brightness(1.1); }
.block[aria-pressed="true"] { outline: 2px solid white; outline-offset: -1px; font-weight: 700; }
.block.faded { opacity: 0.55; }
.bank.unseen { opacity: 0.55; }
.bank:has([aria-pressed="true"]) { outline: 2px solid white; }

.legend { display: flex; flex-wrap: wrap; justify-content: center; gap: 2px 16px; margin: 12px 0 0; padding: 0; font-size: 12px; }
.legend li { display: flex; align-items: center; gap: 6px; margin: 0; }
.hint { margin: 4px 0 0; color: #a9cfbc; font-size: 12px; text-align: center; }
.strand { width: 18px; border-top: 3px solid var(--wire); }
.strand:is(.wire-far_fetch, .wire-near_fetch) { border-top-style: dashed; }
.strand.wire-reading { border-top-style: dotted; }

@media (prefers-reduced-motion: reduce) {
  .block { transition: none; }
}
