/* The dialogs for handing a gate over, and for picking a pattern. */

.handover { width: min(34rem, calc(100vw - 24px)) }
.handover[open] { display: flex; flex-direction: column; gap: 12px }
.handover > * { margin: 0 }
.handover .heap { --cell: 17px; flex: none }
.handover input { flex: 1; width: 8rem }

.gallery { width: min(46rem, calc(100vw - 24px)); max-width: none }
.gallery ul { display: grid; grid-template-columns: repeat(auto-fill, minmax(136px, 1fr)); gap: 10px; margin: 14px 0; padding: 0; list-style: none }
.gallery li { margin: 0 }
.gallery li button { display: grid; justify-items: center; align-content: start; width: 100%; height: 100%; padding: 12px 8px; border: 1px solid var(--rule); border-radius: 12px; background: var(--paper); text-align: center }
.gallery li button:hover { border-color: var(--primary) }
.gallery .miniature { width: 100%; height: 104px; margin-bottom: 8px }
