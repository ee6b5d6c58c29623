.figures { display: flex; flex-wrap: wrap; gap: 8px 36px; margin: 0; }
.figures dt { color: var(--muted-foreground); font-size: 12.5px; }
.figures dd { margin: 0; font: 600 24px / 1.2 var(--font-mono); }
#switches { color: var(--far-text); }

@media (width < 520px) {
  .figures { display: grid; grid-template-columns: 1fr 1fr; gap: 8px; width: 100%; }
}
