.mind { display: grid; grid-template-rows: auto 1fr auto; gap: var(--mind-gap, 18px); align-items: center; padding: 16px 12px }

.speaker { display: flex; gap: 14px; align-items: center; padding: 0 4px }
#speech {
  position: relative;
  flex: 1;
  align-content: center;
  min-height: 68px;
  margin: 0;
  padding: 8px 14px;
  border-radius: 14px;
  background: var(--peach);
  color: var(--night);
  line-height: 1.3;
}
#speech small { color: inherit; font-size: 0.87rem }
#speech b { display: block }
#speech::before { content: ""; position: absolute; left: -6px; top: calc(50% - 7px); width: 14px; height: 14px; rotate: 45deg; background: inherit }

.learned { display: grid; gap: 14px; text-align: center; text-wrap: balance }
.learned > p { margin: 0; font: italic 1.25rem var(--font-heading) }

.legend { display: flex; flex-wrap: wrap; gap: 2px 16px; justify-content: center; margin: 0; padding: 0; color: var(--faint); font-size: 0.87rem }
.legend li { display: flex; gap: 6px; align-items: center; margin: 0 }
.hint { margin-top: calc(2px - var(--mind-gap, 18px)) }

.welcome { padding: 0 16px }
.welcome h2 { margin: 0 0 24px; font: 700 1.9rem/1.15 var(--font-heading); letter-spacing: 0 }
.welcome ol { display: grid; gap: 16px; margin: 0; padding-left: 22px; color: var(--faint); font-size: 1.06rem }
.welcome b, .welcome li::marker { color: var(--wave); font-weight: 700 }
