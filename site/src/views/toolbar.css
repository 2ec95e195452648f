.tools { display: flex; align-items: center; gap: 0.1rem; margin-inline-start: auto }
.sample { margin-inline-end: 0.75rem }

@media (max-width: 60rem) {
  .word, .sample { display: none }
  .tools > :global(button) { min-width: 0; width: 2.25rem; padding-inline: 0 }
}
