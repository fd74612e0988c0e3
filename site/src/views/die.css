.die { display: block; width: 100%; height: auto }
rect { fill: #dfeaf6; transition: fill 150ms }
circle { fill: #0d2038 }
.held rect { fill: var(--held, var(--wave)) }
