/* Blues say how a vote arrives, amber that it doesn't, and the other colors what it must be cast for. */
:root {
  --font-heading: "Iowan Old Style", "Palatino Linotype", Palatino, Georgia, "Liberation Serif", serif;
  --radius: 8px;
  --paper: light-dark(#f6f2ea, #171614);
  --sheet: light-dark(#fffefb, #211f1c);
  --rule: light-dark(#e0d9cb, #3a3731);
  --in-person: light-dark(#1f3f6e, #b9d2f5);
  --by-proxy: light-dark(#3f74b3, #6c9fdc);
  --unused: light-dark(#a85208, #f0a653);
  --met: light-dark(#1c7040, #6fcf97);
}

.tone-in_person { --tone: var(--in-person) }
.tone-by_proxy { --tone: var(--by-proxy) }
.tone-unused { --tone: var(--unused) }
.tone-no_vote { --tone: var(--muted-foreground) }

.color-0 { --choice: light-dark(#566274, #a4afc0) }
.color-1 { --choice: light-dark(#16753f, #62cd8f) }
.color-2 { --choice: light-dark(#b91c52, #f986a9) }
.color-3 { --choice: light-dark(#6b42c2, #b9a0f7) }
.color-4 { --choice: light-dark(#0b7285, #5ccbdf) }
.color-5 { --choice: light-dark(#6b6b00, #cfcf5a) }
.color-6 { --choice: light-dark(#9c2f9c, #e899e8) }

.choice {
  display: inline-block;
  max-width: 9rem;
  padding: 0 0.5em;
  border-radius: 4px;
  background: color-mix(in srgb, var(--choice) 12%, transparent);
  color: var(--choice);
  font-size: 0.78rem;
  font-weight: 600;
  line-height: 1.35rem;
  vertical-align: middle;
  white-space: normal;
  overflow-wrap: anywhere;
}
