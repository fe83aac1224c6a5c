.forecast { --axis-width: 2.9rem; display: flex; flex-direction: column; gap: 0.4rem; min-width: 0 }
header { display: flex; flex-wrap: wrap; align-items: center; gap: 0.3rem 1rem }
h3 { margin: 0; font-size: 1.1rem }
header small { display: flex; align-items: center; gap: 0.35rem; color: var(--muted-foreground) }
.payroll-key::before { content: ""; width: 8px; height: 8px; border-radius: 50%; background: var(--success-mark) }
.cushion-key::before { content: ""; width: 14px; border-top: 2px dotted var(--warning-mark) }

.what-if {
  display: flex;
  align-items: center;
  gap: 0.5rem;
  margin-inline-start: auto;
  color: var(--muted-foreground);
  font-size: 0.85rem;
  font-weight: 400;
  white-space: nowrap;
}

.what-if select { width: auto; min-height: 1.9rem; padding-block: 0; color: var(--foreground) }
