.cost { font-weight: 600; font-variant-numeric: tabular-nums }
