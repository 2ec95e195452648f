.page { max-width: 90rem; margin-inline: auto; padding: 0 1.5rem 3rem }

header {
  display: flex;
  flex-wrap: wrap;
  align-items: center;
  gap: 0 2rem;
  margin-bottom: 1rem;
  padding-top: 0.4rem;
  border-bottom: 1px solid var(--accent);
}

h1 { display: flex; align-items: center; gap: 0.5rem; margin: 0; font-size: 1.45rem }
.steps { align-self: end; border: 0; box-shadow: none }
.alert { margin-bottom: 1rem }
main { margin: 0; padding: 0; max-width: none }

@media (max-width: 48rem) {
  .page { padding-inline: 0.75rem }
  header { column-gap: 0.25rem }
  .steps { order: 1; flex-basis: 100% }
}
