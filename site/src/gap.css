.gap { white-space: nowrap; }
.gap.ahead { color: #6fe3a1; }
.gap.behind { color: var(--right-bright); }
