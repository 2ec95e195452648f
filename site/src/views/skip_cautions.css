.skip-cautions { display: grid; flex-basis: 100%; gap: 0.4rem; margin: 0; padding: 0; list-style: none }

.skip-caution {
  display: flex;
  flex-wrap: wrap;
  align-items: center;
  gap: 0.2rem 0.6rem;
  margin: 0;
  padding: 0.55rem 0.9rem;
  border: 1px solid var(--warning);
  border-radius: 10px;
  background: var(--warning-soft);
}

.sign { flex: none; color: var(--warning) }
span { flex: 1 1 14rem; min-width: 0; overflow-wrap: anywhere }
