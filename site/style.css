@import "stet/look";

@palette { color: #2fb6d0 }

/* The page is always a polar night, whatever the device prefers. */
:root {
  --radius: 12px;
  --font-sans: ui-rounded, "Avenir Next", "Segoe UI", Arial, sans-serif;
  --font-heading: "Iowan Old Style", Palatino, Georgia, serif;
  --night: #071426;
  --panel: #0e2340;
  --raised: #173456;
  --line: #35587f;
  --ink: #eaf4ff;
  --faint: #a3bcd8;
  --wave: #6fe3dc;
  --gold: #ffc34d;
  --peach: #ffd9ae;
  --risk: #ff9384;
}

body { background: var(--night); color: var(--ink) }

canvas { display: block; width: 100%; height: auto }
