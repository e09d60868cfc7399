@import "stet/look";

@palette { color: #a8432a; gray: warm }

:root {
  --font-heading: "Iowan Old Style", "Palatino Linotype", Palatino, "Book Antiqua", Georgia, serif;
  --background: light-dark(#f7f0e1, #1e1915);
  --card: light-dark(#fffcf4, #29221c);
  --border: light-dark(#dfd2b8, #453a2f);
}
