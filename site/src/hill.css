.hill { margin-inline: 0; padding: 0; overflow: hidden }
.plot { position: relative; height: clamp(13rem, 26vw, 19rem); margin: 0 0 1.75rem 3.75rem }
.small-hill { position: relative; height: var(--hill-height, 5.5rem); margin-block: auto 0.5rem; border-radius: 6px; overflow: hidden }
svg { display: block; width: 100%; height: 100% }

.usual { --ground: light-dark(#b4cf9b, #55744a) }
.steep { --ground: light-dark(#e59a5c, #b56a31) }
.walked { --ground: light-dark(#5c9163, #2c4a33) }
.skipped { --ground: light-dark(#b9d3df, #3d5866) }
.unknown { --ground: light-dark(#dcd8cd, #4a4741) }

rect { fill: var(--ground); shape-rendering: crispEdges }
.sky { fill: light-dark(#f0f5f4, #1d2426) }
.ridge, .compared { fill: none; vector-effect: non-scaling-stroke }
.ridge { stroke: light-dark(#27452c, #cfe3c0); stroke-width: 2 }
.compared { stroke: var(--foreground); stroke-width: 1.25; stroke-dasharray: 4 4; opacity: 0.7 }
.small-hill .ridge { stroke-width: 1.25 }
.small-hill .compared { display: none }

.mark, .axis-number, figcaption { color: var(--muted-foreground); font-size: clamp(0.65rem, 2vw, 0.8rem) }
.mark { position: absolute; inset-inline: 0; border-bottom: 1px solid light-dark(#0001, #fff2) }
.mark span { position: absolute; right: calc(100% + 0.35rem); translate: 0 -50%; white-space: nowrap }
.unmapped { position: absolute; inset: 0 1rem; align-content: center; text-align: center; color: var(--muted-foreground) }

.strips { position: absolute; inset: 0; display: flex }
.strip { position: relative; flex: 1 }
.strip:hover { background: light-dark(#0001, #fff1) }
.axis-number { position: absolute; top: calc(100% + 0.25rem); left: 50%; translate: -50% }
.crowded .strip:last-child .axis-number { left: auto; right: 0.25rem; translate: none }
.dot {
  position: absolute;
  left: 50%;
  width: 9px;
  height: 9px;
  translate: -50% 50%;
  border: 2px solid light-dark(#27452c, #cfe3c0);
  border-radius: 50%;
  background: var(--card);
}
.crowded .dot { display: none }

/* A flag flies from its pole toward the middle, so that it stays inside the drawing. */
.pole { position: absolute; top: 0.5rem; left: calc(50% - 1px); width: 2px; background: var(--foreground) }
.flag {
  position: absolute;
  left: 2px;
  max-width: min(16rem, 40vw);
  padding: 0.1rem 0.5rem;
  overflow: hidden;
  background: var(--foreground);
  color: var(--background);
  font-size: 0.8rem;
  font-weight: 600;
  text-overflow: ellipsis;
  white-space: nowrap;
}
.far-half .flag { left: auto; right: 2px }

figcaption {
  display: flex;
  flex-wrap: wrap;
  gap: 0.25rem 1.25rem;
  padding: 0.6rem 1rem;
  border-top: 1px solid var(--border);
  font-size: 0.8rem;
}
figcaption span { display: flex; align-items: center; gap: 0.4rem }
.swatch { width: 0.8rem; height: 0.8rem; border-radius: 3px; background: var(--ground) }
.dashes { width: 1.25rem; border-top: 2px dashed }
