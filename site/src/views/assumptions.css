footer { display: grid; grid-template-columns: repeat(auto-fit, minmax(13rem, 1fr)); gap: 12px 32px; margin-top: 20px; padding-inline: 16px; font-size: .85rem; color: var(--muted-foreground) }
p { margin: 0 }
b { color: var(--foreground) }
