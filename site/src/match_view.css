.match-picture {
  display: flex;
  align-items: center;
  gap: 20px;
  margin-block: 12px;
  padding: 20px;
  border-radius: 16px;
  background: var(--felt);
  color: var(--glow);
  font-size: 2rem;
  font-weight: 700;
}

.match-picture svg { flex: 1; min-width: 0; max-height: var(--picture-height, 220px); }
