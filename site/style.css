@import "stet/look";

@palette { color: #a8432a; gray: warm }

:root {
  --font-heading: "Iowan Old Style", "Palatino Linotype", Palatino, "Book Antiqua", Georgia, serif;
  --background: light-dark(#f7f0e1, #1e1915);
  --card: light-dark(#fffcf4, #29221c);
  --border: light-dark(#dfd2b8, #453a2f);
}

/* Each worker has the same color in the picture and the controls. */
.worker-hob { --tunic: #4d8a4a }
.worker-agnes { --tunic: #3c69b8; --skin: #c98f63 }
.worker-wat { --tunic: #d9982a; --hair: #b4521f }
.worker-osbert { --tunic: #7d5aa6 }
.worker-maud { --tunic: #1f8f94; --hair: #2e2320; --skin: #9c6845 }
.worker-hugh { --tunic: #b03a52; --skin: #e3ad82 }

/* Each kind of drop has a color too. The picture is always in daylight, whatever the page is. */
.fault-aim { --fault: #c0261b; --fault-at-night: #ff8a7d }
.fault-tiring { --fault: #9a5b00; --fault-at-night: #f2b84b }
.fault-timing { --fault: #a01f8c; --fault-at-night: #ee92e0 }
.fault-hazard { --fault: #1f4e79; --fault-at-night: #8dc1f0 }

@media (prefers-color-scheme: dark) {
  .report [class*="fault-"] { --fault: var(--fault-at-night) }
}
