.results { display: grid; gap: 7px; padding: 10px 20px 8px; outline: none; text-align: center }
h2 { margin: 0; font: 700 1.6rem/1.2 var(--font-heading); letter-spacing: 0 }
h2 b { color: var(--gold) }
h2 small { display: inline-block; margin-left: 10px; font: 1rem var(--font-sans) }
p { margin: 0; color: var(--faint); text-wrap: balance }
p b { color: var(--peach) }
#again { color: var(--wave); font-size: 0.87rem }

.ranks { display: grid; grid-template-columns: repeat(5, minmax(0, 1fr)); gap: 3px; margin: 0; padding: 0; list-style: none }
.ranks li { align-content: center; margin: 0; padding: 4px 2px; border-radius: 6px; background: var(--night); color: var(--faint); font-size: 0.85rem }
.ranks small { color: inherit }
.ranks [aria-current="true"] { background: var(--peach); color: var(--night) }

@media (max-width: 600px) {
  .results { padding-inline: 12px }
  .ranks li { font-size: 0.78rem; line-height: 1.25 }
  .ranks small { display: block }
}
