@import "stet/look";

@palette { color: #f3c565 }

:root, .circus {
  --font-heading: "Rockwell", "Bookman Old Style", Georgia, "DejaVu Serif", serif;
  --radius: 12px;
  --background: #170b21;
  --foreground: #fff4de;
  --card: #261433;
  --popover: #21112d;
  --muted: #2d183c;
  --accent: #3a2150;
  --muted-foreground: #c3aecb;
  --border: #432a54;
  --primary: #f3c565;
  --primary-foreground: #1b0d26;
}

.circus {
  display: grid;
  grid-template: auto minmax(0, 1fr) / minmax(0, 1fr);
  height: 100dvh;
  background: var(--background);
}

.circus > header {
  display: flex;
  align-items: center;
  gap: 0.25rem;
  height: 3.5rem;
  padding: 0 1.25rem;
  border-bottom: 2px solid #b98a45;
}

h1 {
  margin: 0 auto 0 0;
  color: var(--primary);
  font-size: clamp(0.95rem, 4.2vw, 1.4rem);
  white-space: nowrap;
}

main {
  display: grid;
  grid-template: minmax(0, 1fr) / minmax(0, 1fr) 22.5rem;
}
