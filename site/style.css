@import "stet/look";

@palette { color: #ffb52e; gray: cool }

:root {
  --night: #0e141b;
  --line: #2a3644;
  --amber: #ffb52e;
  --good: #3fd6a6;
  --bad: #ff6b57;
  --gasket: #3b82d9;
  --dirt: #8a5226;
  --pull-time: 0.4s;

  /* These change on paper, and no other color does. Use them for text and what's behind it. */
  --ground: var(--night);
  --panel: #17202a;
  --amber-text: var(--amber);
  --good-text: var(--good);
  --bad-text: var(--bad);
  --advice-text: #b8f5df;
  --advice-ground: #11382d;
  --pull-ground: var(--line);
  --lens-ground: radial-gradient(#33404e, var(--night));
  --bar-number: #9db9d8;
  --cast-number: #27313c;
  --followed-line: var(--amber);
  --other-line: #8fc4ff4d;

  background: var(--ground);
}

dialog { background: var(--panel) }
body { background: var(--ground) }
svg text { text-anchor: middle; dominant-baseline: central; font-variant-numeric: tabular-nums }
.good { color: var(--good-text) }
.bad { color: var(--bad-text) }

.page {
  --background: var(--ground);

  max-width: 84rem;
  margin-inline: auto;
  padding: 0 1.25rem 1.25rem;
}

.masthead {
  display: flex;
  align-items: center;
  gap: 0.25rem;
  padding-block: 0.7rem 0.2rem;

  hgroup { display: flex; flex-wrap: wrap; align-items: baseline; gap: 0 0.9rem; margin-right: auto }
  h1 { margin: 0; font-size: 1.6rem; font-weight: 800; letter-spacing: -0.02em }
  p { margin: 0; font-size: 1.05rem; color: var(--amber-text) }
}

[role="tab"] small { display: inline; color: var(--muted-foreground); font-weight: 400 }
[role="tabpanel"] { padding-top: 0.8rem }

.bench { display: grid; grid-template-columns: minmax(0, 1fr) 23rem; gap: 0.8rem }

@media (width < 52rem) {
  .page { padding-inline: 0.6rem }
  .masthead h1 { font-size: 1.25rem }
  .masthead p { font-size: 0.9rem }
  .bench { grid-template-columns: minmax(0, 1fr); gap: 0.5rem }
  [role="tab"] small { display: none }
}

@media screen {
  .page { --secondary: #263240; --muted: #263240 }
}

/* The look prints dark text, even on a page that's dark on the screen. */
@media print {
  :root {
    --ground: #fff;
    --panel: #f7f8fa;
    --amber-text: #8a5a00;
    --good-text: #0b6b4d;
    --bad-text: #b3261e;
    --advice-text: var(--good-text);
    --advice-ground: #dcf5eb;
    --pull-ground: var(--ground);
    --lens-ground: var(--ground);
    --bar-number: #3d5f85;

    /* The leak test's water dims the numbers on the cover. */
    --cast-number: #000;

    /* A chart's pale lines would be lost on white. */
    --followed-line: #c27c00;
    --other-line: #3b82d959;
  }

  /* An open dialog is printed in place of the page, whose text would still be in a PDF. */
  .page:has(:modal) { visibility: hidden }
}

/* A chosen control can then have white text, over a background that may not be printed. */
@media print and (forced-colors: active) {
  [aria-pressed="true"], [aria-selected="true"] {
    background: none;
    color: var(--foreground);
    text-decoration: underline;
  }
}

@media (prefers-reduced-motion: reduce) {
  :root { --pull-time: 0s }
}
