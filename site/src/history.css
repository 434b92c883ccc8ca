header {
  display: flex;
  flex-wrap: wrap;
  justify-content: space-between;
  align-items: center;
  gap: 0.6rem;
}

details {
  --background: var(--sheet);
  border-top: 1px solid var(--line);
  border-bottom: 0;
}

.aside { margin-top: 0.75rem }
