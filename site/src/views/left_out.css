.left-out { padding-inline: 0.75rem }
h3 { margin: 1rem 0 0.3rem; font-size: 1rem }
p, ul { margin: 0; padding: 0; list-style: none }
li { margin: 0 0 0.3rem }
