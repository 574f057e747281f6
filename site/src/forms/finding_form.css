.already { padding-left: 0.75rem; border-left: 3px solid var(--warning-mark); font-size: 0.875rem; }
.already p { margin: 0; color: var(--muted-foreground); }
.already ul { margin: 0; padding: 0; list-style: none; }
