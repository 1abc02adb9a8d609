/* The page is always dark, since gold glitters best that way. */
:root:has(.dark) {
  color-scheme: dark;
  --font-heading: "Iowan Old Style", "Palatino Linotype", Palatino, Georgia, "Liberation Serif", serif;
  --font-sans: -apple-system, "Segoe UI", Roboto, Helvetica, Arial, sans-serif;
  --background: #0d1715;
  --card: #152220;
  --border: #2a3b37;
  --secondary: #263835;
  --muted: #1d2d2a;
  --accent: #2d423e;
  --popover: #1a2926;
  --foreground: #f1ecdd;
  --muted-foreground: #a9b5ab;
  --gold: #ffc83d;
  --pyrite: #aab19c;
  --mistake: #ff8f78;
  --cheapest: #7fe3bd;
}

h1, h2, h3, p { margin: 0; }
h2, h3 { font-family: var(--font-heading); letter-spacing: 0; }

main {
  max-width: 1480px;
  margin: 0 auto;
  padding: 0 20px 48px;
}

.masthead {
  display: grid;
  grid-template-columns: auto 1fr auto;
  align-items: center;
  gap: 4px 20px;
  min-height: 58px;
  padding: 8px 0;

  h1 { color: var(--gold); font-size: 1.9rem; }
  p { color: var(--muted-foreground); }
  p:has(b, .question) { color: var(--foreground); }
  b { color: var(--gold); }
  .buttons { gap: 4px; }
}

.story {
  display: flex;
  align-items: center;

  p:has(*) + button { margin-left: 12px; }
  button { flex: none; }
}

.question { white-space: pre-wrap; overflow-wrap: anywhere; }

.refusal {
  display: flex;
  align-items: center;
  justify-content: space-between;
  gap: 8px;
  margin-bottom: 12px;
  padding: 8px 8px 8px 16px;
  border: 1px solid var(--mistake);
  border-radius: 14px;

  button { flex: none; }
}

.bench {
  display: grid;
  grid-template-columns: minmax(0, 1fr) 370px;
  align-items: start;
  gap: 16px;
}
