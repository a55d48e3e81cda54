.at-bar span { display: inline-block; font-variant-numeric: tabular-nums }
.mark-field { width: 3.8rem }
.tempo-field { width: 8rem }
