.standing-hold {
  display: grid;
  grid-template-columns: 1fr 4rem;
  align-items: center;
  gap: 0.4rem;
  border-radius: 0.7rem;
  background: var(--ochre-wash);
}

.standing-hold p { margin: 0 0 0 0.75rem; font-size: 0.9rem; line-height: 1.2 }
.standing-hold button { padding: 0; border: 2px solid var(--ochre); background: var(--panel) }
