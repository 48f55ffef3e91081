#warnings { display: grid; gap: 0.375rem; margin-bottom: 0.75rem }

.alert {
  display: flex;
  align-items: center;
  gap: 0.5rem;
  padding: 0.125rem 0.25rem 0.125rem 1rem;
  border: 1px solid var(--brass);
}

p { flex: 1; margin: 0 }
