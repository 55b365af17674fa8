svg { width: 56px; border-radius: 8px; background: linear-gradient(light-dark(#c3e0f5, #131e42), light-dark(#fdf0d8, #3b2e4d)); }
rect { fill: var(--tenant); }
.section { fill: none; stroke: light-dark(#7d8a9c, #9aa7bb); }
