@import "stet/look";

@palette { color: #d4a94f; gray: warm }

:root {
  color-scheme: dark;
  --night: #0c1d1f;
  --ink: #1c2326;
  --cream: #f7eeda;
  --brass: #d4a94f;
  --brass-light: #f3d88e;
  --brass-dark: #8a6724;
  --uniform: #cf3340;
  --sapphire: #2c6fdb;
  --jade: #12946a;
  --amethyst: #9b4fd0;
  --font-heading: "Didot", "Bodoni MT", "Playfair Display", Georgia, "Liberation Serif", serif;
}

body { background: var(--night); color: var(--cream) }
