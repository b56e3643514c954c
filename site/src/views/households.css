.members { display: block; color: var(--muted-foreground) }
.link { font-weight: 600; text-align: start }
