/* Only the last line shows. A name that fits fills it, and leaves the tag no width. A wider name
   pushes the tag on to a line of its own. */
.name-or-tag { display: flex; flex-wrap: wrap; align-content: flex-end; height: 1.5em; overflow: hidden; line-height: 1.5em; white-space: nowrap; }
.label { flex: none; min-width: 100%; }
.name-or-tag :global(.tag) { flex: 1 1 0; width: 0; font-size: 0.89em; }
