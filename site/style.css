@import "stet/look";

@palette { color: #2fb6d0 }

/* The page is always a polar night, whatever the device prefers. It keeps its colors in high
   contrast too, since they show the calf's branch, its rank and much else. */
:root {
  forced-color-adjust: none;
  --radius: 12px;
  --font-size: 15px;
  --font-sans: ui-rounded, "Avenir Next", "Segoe UI", Arial, sans-serif;
  --font-heading: "Iowan Old Style", Palatino, Georgia, serif;
  --night: #071426;
  --panel: #0e2340;
  --raised: #173456;
  --line: #35587f;
  --ink: #eaf4ff;
  --faint: #a3bcd8;
  --wave: #6fe3dc;
  --gold: #ffc34d;
  --peach: #ffd9ae;
  --risk: #ff9384;
}

html, body { background: var(--night); color: var(--ink) }

canvas { display: block; width: 100%; height: auto }

.game {
  --background: var(--night);
  --card: var(--panel);
  --popover: var(--panel);
  --border: var(--line);
  --muted: var(--raised);
  --secondary: var(--raised);
  --accent: var(--line);
  --muted-foreground: var(--faint);
  --primary: var(--wave);
  --primary-foreground: var(--night);

  display: grid;
  grid-template-columns: minmax(0, 1fr) minmax(420px, 40%);
  gap: 12px 16px;
  /* A short window gets a narrower game, so that the buttons stay in view under the picture. */
  max-width: clamp(1120px, 310dvh - 1040px, 1500px);
  margin: 0 auto;
  padding: 12px 20px 16px;
}

.game > header { grid-column: 1 / -1; display: flex; flex-wrap: wrap; gap: 4px 8px; align-items: center }
.title { flex: 1; display: flex; gap: 0 16px; align-items: center; justify-content: space-between }
#water { color: var(--wave); white-space: nowrap }
h1 { margin: 0; font-size: 1.7rem; letter-spacing: 0 }
.sea { margin-right: 8px; color: var(--faint) }
#other-game { flex-basis: 100%; display: flex; flex-wrap: wrap; gap: 4px 12px; align-items: center; margin: 4px 0 0; color: var(--peach) }

.panel { position: relative; background: var(--panel); border-radius: 16px; overflow: hidden }

#caption { position: absolute; top: 0.6em; left: 0.9em; margin: 0; color: #fff; font-size: clamp(0.85rem, 2.6vw, 1.25rem); letter-spacing: 0 }

.buttons { display: flex; flex-wrap: wrap; gap: 8px 12px; justify-content: center }
.buttons > button { flex: 0 1 250px; min-height: 44px; font-size: 1rem; font-weight: 700 }

dialog { width: min(34rem, 100vw - 24px); color: var(--ink) }
dialog h2 { font-size: 1.5rem; letter-spacing: 0 }

/* A dot is one of the player's choices. It's hollow if the calf's rule doesn't fit it. */
.dot { flex: none; width: 9px; height: 9px; border-radius: 50%; background: var(--dot, var(--wave)) }
.dot.odd { border: 2px solid var(--odd-dot, var(--risk)); background: none }

/* The game fits a laptop's window. The picture gives up some of its deep water, the tree is
   packed closer, and if that isn't enough, the tree's panel scrolls and the scorecard stays put.
   The picture always keeps its top 310, down to just under the ice's label. If there's no room for
   that, the page scrolls. */
@media (min-width: 961px) and (700px <= height <= 860px) {
  .game { --limb-height: 30px; --mind-gap: 8px; grid-template-rows: auto auto 1fr max-content; row-gap: 10px; max-height: 100dvh; padding-bottom: 10px }
  .panel:has(canvas) { grid-row: span 2; display: grid; grid-template: subgrid / minmax(0, 1fr); row-gap: 0; align-items: start }
  .panel:has(canvas)::before { content: ""; grid-area: 1 / 1; width: 100%; aspect-ratio: 800 / 310 }
  .panel canvas { grid-area: 1 / 1; align-self: stretch; min-height: 0; object-fit: cover; object-position: top }
  .game .mind { grid-row: span 2; overflow-y: auto }
}

@media (max-width: 960px) {
  .game { grid-template-columns: minmax(0, 1fr); max-width: 760px; padding: 10px 8px 16px }
  h1 { font-size: 1.3rem }
}

@media (max-width: 600px) {
  .game > header { gap: 0 }
  .title { flex-direction: column; align-items: start; line-height: 1.2 }
  .game > header button { padding-inline: 9px }
  .buttons > button { flex-grow: 1 }
}

@media (prefers-reduced-motion: reduce) {
  * { animation: none !important; transition: none !important }
}
