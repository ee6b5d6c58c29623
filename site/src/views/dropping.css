.landing {
  position: absolute;
  z-index: 2;
  border-radius: 2px;
  outline: 2px dashed white;
  background: var(--kind);
  box-shadow: 0 4px 14px #000a;
  pointer-events: none;
}

.landing.refused { background: var(--far); opacity: 0.9; }

p {
  position: absolute;
  inset: auto -12px calc(100% + 6px);
  margin: 0;
  padding: 3px;
  border-radius: 5px;
  color: #10131a;
  background: white;
  font-size: 11.5px;
  line-height: 1.3;
  text-align: center;
}

strong { display: block; font-family: var(--font-mono); }
