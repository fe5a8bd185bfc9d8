.outcome { break-inside: avoid }
h2 { font-size: 1rem }
strong { font-size: 1.2rem }
