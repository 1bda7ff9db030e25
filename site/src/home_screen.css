.no-appointment { justify-items: center; align-items: center; padding-block: 2.5rem; border-style: dashed; text-align: center }
.no-appointment > :global(svg) { width: 2.25rem; height: 2.25rem; color: var(--muted-foreground) }
.papers :global(svg) { flex: none; width: 1.25rem; height: 1.25rem; color: var(--firm) }
.papers .missing { font-weight: 600 }
.papers .missing :global(svg), .papers .missing small { color: var(--open) }

/* The papers get the second column to themselves, and the rest goes under the appointment. */
@media (width >= 56rem) {
  .own { grid-template-rows: auto 1fr }
  .own > :nth-child(2) { grid-row: span 2 }
}
