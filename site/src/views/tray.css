.tray { display: grid; gap: 10px; padding: 20px 20px 16px; outline: none }
.top { display: flex; flex-wrap: wrap; gap: 10px 32px; align-items: center; justify-content: center }

.dice { display: grid; grid-template-columns: repeat(6, 1fr); gap: 10px; flex: 1 1 320px; max-width: 420px }
.dice.lost { --held: var(--risk) }
.dice button { display: block; padding: 0; background: none; color: inherit; opacity: 1; border-radius: 22%; transition: translate 150ms }
.dice button:enabled:hover { translate: 0 -3px }
.dice button[aria-pressed="true"], .dice button[aria-pressed="true"]:hover { translate: 0 -8px }
.dice span { display: block; border-radius: 22%; box-shadow: 0 4px 0 #0006; animation: tumble 400ms ease-out }
.dice button:nth-child(even) span { --spin: 200deg; animation-duration: 330ms }

@keyframes tumble {
  from { rotate: var(--spin, -260deg); scale: 0.3; translate: 0 -30px; opacity: 0 }
}

.rolls { display: grid; gap: 2px; justify-items: center; color: var(--faint) }
.rolls ol { display: flex; gap: 4px; margin: 0; padding: 0; list-style: none }
.rolls li {
  display: grid;
  justify-items: center;
  width: 46px;
  margin: 0;
  padding: 5px 0 1px;
  border: 1px solid transparent;
  border-radius: 9px;
  font-size: 0.8rem;
  color: var(--wave);
}
.rolls .risky { color: var(--risk) }
.rolls .next { border-color: currentColor; background: var(--raised) }
.rolls .used { opacity: 0.25; text-decoration: line-through }

/* There's room for the longest news, so that the buttons stay put. */
#news { align-content: center; min-height: 2lh; margin: 0; text-align: center; text-wrap: balance }
#news b { color: var(--risk) }

#roll.risky { background: var(--risk); color: var(--night) }
#send.catches { background: var(--gold); border-color: var(--gold); color: var(--night) }
#play { background: var(--peach) }
.pace { display: flex; flex-wrap: wrap; gap: 6px; justify-content: center }
.pace button { min-height: 44px }
.pace [aria-pressed="true"] { border-color: var(--peach); background: var(--line); color: var(--peach) }

@media (max-width: 600px) {
  .tray { padding: 18px 12px 12px }
  .dice { gap: 7px }
  .rolls { display: flex; flex-wrap: wrap; gap: 2px 8px; align-items: center; justify-content: center }
  .rolls li { display: flex; gap: 3px; align-items: center; width: auto; padding: 2px 7px }
  #news { min-height: 4lh }
}
