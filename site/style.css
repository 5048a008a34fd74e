@import "stet/look";

@palette { color: #0f766e; gray: cool }

/* Each view has its own sheet beside it. These are the things that they share. */
:root {
  --paper: light-dark(#fff, #171d24);
  --ink: light-dark(#1f2937, #e5e9ee);
  --line: light-dark(#64748b, #8796a9);
  --fault: light-dark(#c62828, #ff8a80);
  --good: light-dark(#15803d, #6ee7a0);
  --unsure: light-dark(#a15c07, #fbbf24);
  --handoff: light-dark(#7c3aed, #c4a7ff);
  --counter: light-dark(#1d4ed8, #8ab4ff);
  --trail: light-dark(#d97706, #fbbf24);
}

.fault-number {
  min-width: 1.25rem;
  border-radius: 0.3rem;
  background: var(--fault);
  color: var(--paper);
  font-size: 0.75rem;
  font-weight: 700;
  line-height: 1.25rem;
  text-align: center;
}

[data-lane] {
  --hue: 230;
  --lane-wash: light-dark(oklch(0.977 0.014 var(--hue)), oklch(0.21 0.016 var(--hue)));
  --lane-head: light-dark(oklch(0.925 0.045 var(--hue)), oklch(0.3 0.05 var(--hue)));
  --lane-edge: light-dark(oklch(0.62 0.11 var(--hue)), oklch(0.66 0.1 var(--hue)));
  --lane-text: light-dark(oklch(0.37 0.09 var(--hue)), oklch(0.88 0.06 var(--hue)));
}

[data-lane="0"] { --hue: 250 }
[data-lane="1"] { --hue: 305 }
[data-lane="2"] { --hue: 165 }
[data-lane="3"] { --hue: 90 }
[data-lane="4"] { --hue: 350 }
[data-lane="5"] { --hue: 210 }
[data-lane="6"] { --hue: 130 }
[data-lane="7"] { --hue: 50 }
[data-lane="8"] { --hue: 278 }
[data-lane="9"] { --hue: 188 }
[data-lane="10"] { --hue: 328 }
[data-lane="11"] { --hue: 110 }
