h2 { outline: none }
h2:not(:first-child) { margin-top: 20px }
b { color: var(--wave) }
ul { margin: 0; padding-left: 20px }
#twists { margin-bottom: 8px }

.example { display: grid; grid-template-columns: repeat(6, 28px) 1fr; gap: 4px; align-items: center; margin: 12px 0 }
.example span { padding-left: 8px; color: var(--faint); line-height: 1.2 }

.questions { display: flex; flex-wrap: wrap; gap: 5px; margin-top: 10px; padding: 0; list-style: none }
.questions li { margin: 0; padding: 3px 10px; border-radius: 14px; background: var(--raised); font: italic 1rem var(--font-heading) }

@media (max-width: 360px) {
  .example { grid-template-columns: repeat(6, minmax(0, 28px)) }
  .example span { grid-column: 1 / -1; padding-left: 0 }
}
