.timeline { overflow: clip }
.transport { display: flex; flex-wrap: wrap; align-items: center; gap: 4px; padding: 8px 14px }
.play { min-width: 84px }
.now { flex: 1; margin-inline: 8px; font-size: 17px; font-weight: 650; font-variant-numeric: tabular-nums; white-space: nowrap }

.ruler { align-items: end; padding-block: 0; background: var(--muted) }
.hint { align-self: center; color: var(--muted-foreground); font-size: 12px }
.ticks { position: relative; height: 28px }

.ticks span {
  position: absolute;
  bottom: 0;
  padding: 0 0 3px 4px;
  border-left: 1px solid var(--input);
  color: var(--muted-foreground);
  font-size: 11px;
  line-height: 1;
}

/* The slider overhangs the track by half a thumb, so that the thumb's middle is on the time. */
input {
  position: absolute;
  inset: 0 -7px;
  width: calc(100% + 14px);
  max-width: none;
  height: 100%;
  margin: 0;
  appearance: none;
  background: none;
  cursor: ew-resize;
}

input::-webkit-slider-runnable-track { height: 28px; background: none; box-shadow: none }
input::-moz-range-track { background: none }
input::-moz-range-progress { background: none }

input::-webkit-slider-thumb {
  appearance: none;
  width: 14px;
  height: 22px;
  margin-top: 6px;
  border: 0;
  border-radius: 3px;
  background: var(--playhead);
  box-shadow: none;
  clip-path: polygon(0 0, 100% 0, 100% 60%, 50% 100%, 0 60%);
}

input::-moz-range-thumb { width: 14px; height: 22px; border: 0; border-radius: 3px; background: var(--playhead) }

.no-candidates { margin: 0; padding: 20px; border-top: 1px solid var(--border); color: var(--muted-foreground); text-align: center }
