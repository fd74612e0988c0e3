h2 { outline: none }
.twist { color: var(--faint) }
.summary em { color: var(--peach) }

.moves { display: grid; gap: 6px; margin: 12px 0; padding: 0; list-style: none }
.moves li { display: flex; flex-wrap: wrap; gap: 4px 14px; align-items: center; margin: 0; padding: 9px 12px; border-radius: 10px; background: var(--night) }
.moves p { margin: 0; line-height: 1.3 }
.moves small { display: block }

.small-dice { display: grid; grid-template-columns: repeat(6, 23px); gap: 3px }

.why { flex-basis: 100%; color: var(--peach); font-size: 0.9rem }
.exception { --held: var(--risk) }
.exception .why { color: var(--risk) }
