.anchored { position: relative }
.strut { position: absolute; top: 0; width: 1px; height: calc(100dvh - var(--top)); visibility: hidden }

/* The chart keeps its width when a longer or shorter part brings or takes away a scroll bar. In
   app.stet's wide layout that's on the pane around the workspace, and otherwise it's on the page. */
:global(.paned :has(> .workspace)) { scrollbar-gutter: stable }

@media screen and (width < 960px) {
  :global(html) { scrollbar-gutter: stable }
}
