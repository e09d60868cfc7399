.piece { fill: transparent }
.piece, .grip { cursor: move }
.for-corner { cursor: nesw-resize }
.grip { font-size: calc(var(--pixel) * 14) }

/* A grip sits just outside its piece, so that the smallest timber still has room for two. */
.aside { translate: 0 .7em }
.for-timber .aside { translate: -.65em .65em }
.for-corner .aside { translate: .65em -.65em }

.target { fill: transparent }
.plate { fill: #fffaf0; stroke: var(--ink); stroke-width: 1.2 }
.grip:hover .plate, .held .plate { fill: #efbf4a }
path { fill: none; stroke: var(--ink); stroke-width: 1.3; stroke-linecap: round; stroke-linejoin: round }
