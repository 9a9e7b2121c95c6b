.chart { display: grid; gap: .5rem; margin: .5rem 0 1rem }
.bars { display: flex; margin: 0; padding: 0; list-style: none; font-size: .75rem; text-align: center }
.bars li { flex: 1; min-width: 0; max-width: 6rem; margin: 0; padding-top: .25rem; border-radius: 6px }
.bars li.next { background: color-mix(in srgb, var(--primary) 12%, transparent) }
.bar { display: flex; flex-direction: column; justify-content: end; height: 11rem; padding-inline: 12%; border-bottom: 1px solid var(--border) }
.part { flex: none; min-height: 2px; print-color-adjust: exact }
.count + .part { border-radius: 4px 4px 0 0 }
.gone .part { opacity: .45 }
.count { align-self: center; font-weight: 600 }
.day, .month { display: block; color: var(--muted-foreground); white-space: nowrap }
.month { min-height: 1lh; font-weight: 600 }
figcaption { display: flex; flex-wrap: wrap; gap: .25rem 1rem; justify-content: center; font-size: .85rem }

/* A phone has no room for a figure on every bar. The table that goes with the chart has them. */
@media (max-width: 40rem) {
  .bar { height: 8rem }
  .crowded .day, .crowded li:not(.next) .count { display: none }
}
