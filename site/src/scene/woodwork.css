path { fill: none; stroke-linecap: round; stroke-linejoin: round }
.pole { stroke: #a37c50; stroke-width: 8 }
.brace { stroke: #b99a70; stroke-width: 4.5 }
.plank { fill: #a9783f; stroke: var(--ink); stroke-width: 2.5 }
.lashing { stroke: #f0e2bd; stroke-width: 2.5 }
.rope { stroke: #86704f; stroke-width: 2.5 }

.crane { stroke: #8b6a4b }
.spar { stroke-width: 14 }
.rim { stroke-width: 8 }
.spoke { stroke-width: 6 }
.hub { fill: #5f4630 }

.beam { fill: #5e3a20; stroke: var(--ink); stroke-width: 3 }
.sweep { stroke: #8a5a10; opacity: .14 }
.clapper { fill: var(--ink) }
.bronze { fill: #d6a032; stroke: var(--ink); stroke-width: 3 }
