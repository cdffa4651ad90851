.definitions {
  display: flex;
  flex-wrap: wrap;
  gap: 0.4rem 1.25rem;
  align-items: center;
  margin-top: -0.7rem;
  color: var(--muted-foreground);
  font-size: 0.85rem;
}

.source { width: 100%; margin: 0; overflow-wrap: anywhere; }
.source b { color: var(--foreground); }

label { display: flex; gap: 0.5rem; align-items: center; max-width: 100%; min-height: 2rem; }
label { flex: none; color: inherit; font-size: inherit; font-weight: 400; }
select { width: auto; background-color: var(--sheet); }

.alert { margin: 0; }
