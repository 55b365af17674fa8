.stage {
  --ground: 52px;
  --mast-width: 36px;
  position: relative;
  min-height: 590px;
  overflow: hidden;
  border-radius: 16px;
  background: linear-gradient(
    light-dark(#a9d3f2, #0b1430),
    light-dark(#dcedf7, #1a2750) 55%,
    light-dark(#fdf0d8, #4a3555) 92%
  );
  user-select: none;
}

.plot { position: absolute; inset: 48px 0 var(--ground); }

/* A mast is painted in red and white bands, so that pilots can see it. */
.band {
  --paint: light-dark(#7d8a9c, #d9dfea);
  position: absolute;
  inset-inline: 0;
  container: band / size;
  border-top: 1px dashed light-dark(#23385238, #cfe0ff2e);
}

.band.even { --paint: light-dark(#d8452b, #f0684d); }
.band.unused { background: repeating-linear-gradient(135deg, light-dark(#ffffff47, #ffffff0a) 0 7px, #0000 7px 14px); }

/* What a short section has no room for wraps into a second column, which is out of sight. */
.caption {
  display: flex;
  flex-flow: column wrap;
  gap: 1px 100px;
  width: 27%;
  height: 100%;
  margin-left: 14px;
  overflow: hidden;
  font-size: 12.5px;
  line-height: 1.3;
}

@container band (height < 17px) {
  .caption { visibility: hidden; }
}

.caption > * { width: 100%; white-space: nowrap; }
.caption b { font-weight: 600; font-variant-numeric: tabular-nums; }
.caption .level, .caption small { color: light-dark(#35465c, #b6c2d9); font-size: 11.5px; }
.caption .idle { white-space: normal; }
.level { padding-top: 3px; }

.users { display: flex; gap: 2px; }
.users i { flex: 0 1 14px; height: 6px; margin-block: 2px; border-radius: 2px; background: var(--tenant); }

.leaders { position: absolute; inset: 0; width: 100%; height: 100%; overflow: visible; pointer-events: none; }
.leaders polyline { fill: none; stroke: var(--tenant); stroke-width: 1.2; vector-effect: non-scaling-stroke; }

.antenna {
  --width: 20px;
  --edge: color-mix(in oklab, var(--tenant), black 35%);
  position: absolute;
  left: calc(var(--mast-x) - var(--width) / 2);
  width: var(--width);
  min-width: 0;
  min-height: 0;
  padding: 0;
  border-radius: 3px;
  cursor: grab;
  touch-action: none;
}

/* A small antenna is easier to catch than it looks, but never at the cost of its neighbor. */
.antenna::before { content: ""; position: absolute; inset: -9px -7px; }
.antenna i { position: absolute; z-index: 1; inset: 0; border: 1px solid var(--edge); border-radius: 3px; background: var(--tenant); }
.antenna:hover i, .antenna.held i { filter: drop-shadow(0 0 4px var(--tenant)); }
.antenna.held { cursor: grabbing; }

.antenna.left { left: calc(var(--mast-x) - var(--mast-width) / 2 - var(--width) - 2px); }
.antenna.left i { scale: -1 1; }
.antenna.right { left: calc(var(--mast-x) + var(--mast-width) / 2 + 2px); }

.television, .radio { --width: 24px; }
.phone { --width: 13px; }
.dish { --width: 16px; }
.television i { background: repeating-linear-gradient(var(--tenant) 0 10px, var(--edge) 10px 12px); }
.phone i { border-radius: 5px; }
.dish i { border-radius: 100% 12% 12% 100% / 50% 12% 12% 50%; }
.dish.front i { border-radius: 50%; }

.radio i {
  border: 0;
  background:
    radial-gradient(closest-side, #0000 45%, var(--tenant) 52% 94%, #0000) right top / 18px 13px no-repeat round,
    linear-gradient(var(--tenant) 0 0) left / 6px 100% no-repeat;
}

.readout {
  position: absolute;
  z-index: 2;
  top: 50%;
  right: calc(100% + 10px);
  padding: 2px 7px;
  translate: 0 -50%;
  border-radius: 6px;
  background: var(--foreground);
  color: var(--background);
  font-size: 12px;
  white-space: nowrap;
  opacity: 0;
  pointer-events: none;
}

.antenna:is(.held, :hover, :focus-visible) .readout { opacity: 1; }

.tag {
  position: absolute;
  display: grid;
  grid-template-columns: minmax(0, 1fr);
  gap: 0;
  width: calc(35% - 10px);
  padding: 2px 8px;
  translate: 0 50%;
  border-left: 4px solid var(--tenant);
  border-radius: 4px 8px 8px 4px;
  background: light-dark(#ffffffe6, #0c1226d9);
  box-shadow: 0 1px 3px #0b1b3326;
  font-size: 12.5px;
  line-height: 1.3;
  font-variant-numeric: tabular-nums;
  white-space: nowrap;
}

.tag b { overflow: hidden; font-weight: 600; text-overflow: ellipsis; }

/* Three lines have to fit where twelve labels have room for two. */
.tag:has(.term) { padding-block: 1px; line-height: 1.05; }
.tag:has(.term) .figures { height: 1.05em; }
.term { color: var(--muted-foreground); font-size: 11px; }

/* A change that there's no room for wraps out of sight, so that no number is cut in two. */
.figures { display: flex; flex-wrap: wrap; justify-content: space-between; gap: 0 4px; height: 1.3em; overflow: hidden; font-size: 12px; }

.hint {
  position: absolute;
  inset: auto 14px 0;
  display: grid;
  place-content: center;
  height: calc(var(--ground) - 6px);
  margin: 0;
  color: #f2f8f0;
  font-size: 13px;
  line-height: 1.25;
  text-align: center;
}

.antenna.newcomer { outline: 2px dashed var(--tenant); outline-offset: 3px; }
.antenna.newcomer:focus-visible { outline: 2px solid var(--ring); }
.tag.newcomer { outline: 2px dashed var(--tenant); }

/* A newcomer's three share the left one's readout, since the others' would cover their neighbors. */
.antenna.newcomer.left:has(~ .antenna.newcomer:is(:hover, :focus-visible)) .readout { opacity: 1; }
.antenna.newcomer.left ~ .antenna.newcomer .readout { opacity: 0; }

.antenna.leaving i { opacity: 0.25; }
.tag.leaving { color: var(--muted-foreground); }
.tag.leaving b { text-decoration: line-through; }
