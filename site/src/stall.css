.stall {
  display: flex;
  flex-direction: column;
  gap: 0.4rem;
  position: relative;
  padding: 0.8rem;
  border-radius: 6px;
  background: var(--cream);
  color: #35203a;
  --pencil: #6d5668;
}

.stall small { color: var(--pencil) }
.stall :global(p), .stall :global(ul) { margin: 0; padding: 0; list-style: none }

header, .counter { display: flex; align-items: center; gap: 0.5rem }
h2, h3 { flex: 1; margin: 0; font-size: 1.1rem }

footer { display: flex; gap: 0.4rem }
.bonus { flex: 1 }
.bonus.lost { text-decoration: line-through }
