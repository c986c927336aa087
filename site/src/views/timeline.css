.timeline { overflow: clip }
.transport { display: flex; flex-wrap: wrap; align-items: center; gap: 4px; padding: 8px 14px }
.play { min-width: 84px }
.now { flex: 1; margin-inline: 8px; font-size: 17px; font-weight: 650; font-variant-numeric: tabular-nums; white-space: nowrap }

.ruler { align-items: end; padding-block: 0; background: var(--muted) }
.hint { align-self: center; color: var(--muted-foreground); font-size: 12px }
.ticks { position: relative; height: 32px }

/* The numbers are along the top, and the knob passes under them. */
.ticks span {
  position: absolute;
  bottom: 0;
  padding: 0 0 17px 4px;
  border-left: 1px solid var(--input);
  color: var(--muted-foreground);
  font-size: 11px;
  line-height: 1;
}

/* The slider overhangs the track by half a thumb, so that the thumb's middle is on the time. */
input {
  position: absolute;
  inset: 0 -7px;
  width: calc(100% + 14px);
  max-width: none;
  height: 100%;
  margin: 0;
  appearance: none;
  background: none;
  cursor: ew-resize;
}

input::-webkit-slider-runnable-track { height: 32px; background: none; box-shadow: none }
input::-moz-range-track { background: none }
input::-moz-range-progress { background: none }

input::-webkit-slider-thumb {
  appearance: none;
  width: 14px;
  height: 14px;
  margin-top: 18px;
  border: 0;
  border-radius: 3px;
  background: var(--playhead);
  box-shadow: none;
  clip-path: polygon(0 0, 100% 0, 100% 50%, 50% 100%, 0 50%);
}

input::-moz-range-thumb { width: 14px; height: 14px; border: 0; border-radius: 3px; background: var(--playhead); transform: translateY(9px) }

.no-candidates { margin: 0; padding: 20px; border-top: 1px solid var(--border); color: var(--muted-foreground); text-align: center }
