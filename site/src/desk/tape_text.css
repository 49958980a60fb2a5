/* Each way's line has a sample of how it's drawn. */
.way { color: white; }
.way::before { content: ""; display: inline-block; width: 1.5rem; margin-right: 0.5rem; vertical-align: middle; }
.own::before { border-top: 5px solid #ffe14d; }
.straight::before { border-top: 2px dashed #ffe14d; }
.set-aside::before { border-top: 5px solid white; }
