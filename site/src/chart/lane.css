.lane { position: relative; height: var(--lane) }
.ruled {
  background: linear-gradient(to right, var(--hairline) 1px, transparent 0) 0 0 / calc(100% / var(--bars)) 100%;
  box-shadow: inset 0 1px var(--hairline);
}

.span {
  position: absolute;
  left: calc(100% * var(--from) / var(--bars));
  width: calc(100% * var(--count) / var(--bars));
}
.lane > .span { inset-block: 3px 2px; display: flex; gap: 4px; align-items: center; overflow: hidden; white-space: nowrap; line-height: 1 }

.lane > .landmark { inset-block: 1px 0; font: 700 9px var(--font-music) }
.bar-number { padding-inline-start: 3px; color: var(--muted-foreground); font-size: 10px }

.run { padding-inline-start: 2px; font-size: 12px }
.run.single { justify-content: center; padding: 0; font-size: 10px }

.cue { z-index: 1; text-align: center; border: 1px dashed; border-radius: 9px 0 0 9px; background: var(--card); color: var(--cue); font: italic 700 11px var(--font-music) }
.missing { justify-content: center; border-radius: 9px 0 0 9px; background: var(--trouble); color: var(--card); font-size: 12px; font-weight: 800 }
.flag { padding-inline-start: 3px; border-bottom: 2px solid; background: color-mix(in oklab, var(--flag) 12%, transparent); color: var(--flag); font-size: 11px; font-weight: 700 }

/* A line's first character is never replaced by "…", so each of these begins with an empty one. */
.lane > .cue, .lane > .landmark { display: block; align-content: center; text-overflow: ellipsis }
.cue::before, .tempo::before { content: "\200b" / "" }
.mark { display: inline-block }
.mark + .tempo { margin-inline-start: 4px }
