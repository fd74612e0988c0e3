.tree { display: grid; grid-template-columns: repeat(var(--columns), minmax(0, 1fr)); width: 100% }

.node { position: relative; display: flex; justify-content: center; padding: 0 3px; animation: sprout 350ms }

.box {
  display: grid;
  gap: 6px;
  place-content: center;
  min-width: 0;
  margin: 0;
  border: 2px solid var(--line);
  text-align: center;
  line-height: 1.2;
}
.question { max-width: 230px; padding: 11px 13px; border-radius: 24px; background: var(--raised); font: italic 1.1rem/1.15 var(--font-heading) }
.rule { flex: 0 1 160px; align-self: start; padding: 12px 3px 9px; border-radius: 10px; background: var(--night); font-size: 0.87rem }
.rule:hover { border-color: var(--ink) }
.dots { display: flex; flex-wrap: wrap; gap: 3px; justify-content: center }

.answer {
  position: absolute;
  top: -11px;
  z-index: 2;
  padding: 0 8px;
  border-radius: 9px;
  background: var(--line);
  color: var(--ink);
  font-size: 0.78rem;
  font-weight: 700;
  line-height: 18px;
}

.limb { grid-column: 1 / -1; width: 100%; height: var(--limb-height, 40px); overflow: visible; fill: none; stroke: var(--line); stroke-width: 2 }
.limb path { vector-effect: non-scaling-stroke }

/* The light runs down the branch, one question at a time. */
.lit { --delay: calc(var(--depth) * 140ms) }
.lit .box { border-color: var(--peach); box-shadow: 0 0 18px #ffd9ae40; transition: all 200ms var(--delay) }
.lit .rule, .lit .answer { --dot: #0a6a70; --odd-dot: #b3301c; background: var(--peach); color: var(--night); transition: all 200ms var(--delay) }
.limb.lit { z-index: 1; stroke: var(--peach); stroke-width: 3.5; transition: all 200ms var(--delay) }

@keyframes sprout {
  from { scale: 0.6; opacity: 0 }
}

@media (max-width: 600px) {
  .node { padding: 0 2px }
  .rule { font-size: 0.78rem }
  .question { padding-inline: 8px; font-size: 1rem }
}

/* Five rules have to fit side by side. */
@media (max-width: 340px) {
  .node { padding: 0 1px }
  .rule { padding-inline: 0; font-size: 0.7rem }
}
