#to-settle { display: grid; grid-template-columns: repeat(auto-fill, minmax(min(20rem, 100%), 1fr)); gap: 0.75rem }
#to-settle > li { padding: 0.6rem 0.9rem; border: 1px solid var(--border); border-radius: var(--radius); background: var(--card) }
form > p { margin-block: 0 }
p.sum { font: 700 1.25rem var(--font-heading) }
h2, .sum, li > div { overflow-wrap: anywhere }
