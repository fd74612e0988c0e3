.scorecard { grid-column: 1 / -1; display: grid; grid-template-columns: minmax(0, 1fr) auto; gap: 8px 20px; padding: 14px 20px }

.half { --tint: var(--wave); grid-column: 1; display: grid; grid-template-columns: 2.4rem minmax(0, 1fr) 2.4rem; gap: 8px; align-items: center }
.half.calf { --tint: var(--peach) }
h3 { margin: 0; color: var(--tint); font-size: 1.1rem }
.subtotal { color: var(--tint); font-size: 1.3rem; text-align: right }

ol { display: grid; grid-template-columns: repeat(10, minmax(0, 1fr)); gap: 6px; margin: 0; padding: 0; list-style: none }
li { margin: 0 }

.slot { display: block; width: 100%; height: 36px; padding: 0; border: 1px dashed var(--line); border-radius: 8px; font-size: 1.05rem; font-weight: 700; text-align: center }
.slot.current { border: 2px solid var(--tint) }
.slot small { font-weight: 400 }

/* The bar along the bottom is the share of the floe's fish that were caught. */
button.slot { border: none; background: linear-gradient(var(--tint) 0 0) bottom left / var(--share) 4px no-repeat, var(--raised) }
button.slot:hover { filter: brightness(1.3) }
button.lost { color: var(--risk) }

#score { grid-area: 1 / 2 / span 2; align-content: center; margin: 0; padding-left: 20px; border-left: 1px solid var(--line); color: var(--faint); text-align: center }
#score b { display: block; min-width: 2em; color: var(--gold); font: 700 2.8rem/1 var(--font-heading) }

@media (max-width: 600px) {
  .scorecard { gap: 8px 0; padding: 12px 10px }
  .half { gap: 0 }
  ol { gap: 3px }
  #score { grid-area: auto / 1; padding: 0; border: none }
  #score b { display: inline; font-size: 1.8rem }
}

/* A catch of two digits needs the whole width. */
@media (max-width: 340px) {
  .half { grid-template-columns: minmax(0, 1fr) auto }
  ol { grid-area: 2 / 1 / auto / -1 }
}
