/* A layer of its own spares the browser from painting thousands of dots for each frame of a drag. */
.cloud { will-change: transform }
path { stroke: var(--tone); stroke-width: 3; stroke-linecap: round; opacity: .55 }
.sparse path { stroke-width: 8; opacity: .9 }
