@import "stet/look";

@palette { color: #f5b921; gray: warm }

:root {
  color-scheme: dark;
  --font-heading: "Iowan Old Style", "Palatino Linotype", Palatino, Georgia, "Liberation Serif", serif;
  --background: #0d1715;
  --card: #152220;
  --border: #2a3b37;
  --foreground: #f1ecdd;
  --muted-foreground: #a9b5ab;
  --gold: #ffc83d;
  --pyrite: #aab19c;
  --mistake: #ff8f78;
  --cheapest: #7fe3bd;
}

main {
  max-width: 1480px;
  margin: 0 auto;
  padding: 0 20px 48px;
}

.masthead {
  display: flex;
  flex-wrap: wrap;
  align-items: baseline;
  gap: 0 20px;
  padding: 12px 0 10px;

  h1 { color: var(--gold); font-size: 1.9rem; }
  p { color: var(--muted-foreground); }
}

.bench {
  display: grid;
  grid-template-columns: minmax(0, 1fr) 370px;
  align-items: start;
  gap: 16px;
}

.stage {
  overflow: hidden;
  border: 1px solid var(--border);
  border-radius: 14px;
  background: var(--card);
}

.scene {
  position: relative;
  height: clamp(380px, 100vh - 300px, 640px);

  canvas { position: absolute; inset: 0; width: 100%; height: 100%; }
}
