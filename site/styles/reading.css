/* What lies below the first screen. */

.examples {
  margin-top: 32px;
  outline: none;

  h2 { margin-bottom: 12px; font-size: 1.4rem; }
  .mistake { color: var(--mistake); font-weight: 600; }
}

.lessons {
  margin-top: 32px;

  h2 { margin-bottom: 12px; font-size: 1.4rem; }
  h3 { font-size: 1.15rem; }
  h3::before { content: counter(lesson) ". "; color: var(--gold); }
  p { color: var(--muted-foreground); }
  button { justify-self: start; }

  ol {
    display: grid;
    grid-template-columns: repeat(3, 1fr);
    gap: 12px;
    margin: 0;
    padding: 0;
    counter-reset: lesson;
  }

  li {
    display: grid;
    grid-template-rows: auto 1fr auto;
    gap: 8px;
    margin: 0;
    padding: 16px;
    border: 1px solid var(--border);
    border-radius: 14px;
    background: var(--card);
    counter-increment: lesson;
  }
}

.explanation {
  display: grid;
  grid-template-columns: 1fr 1fr;
  gap: 24px 48px;
  margin-top: 36px;

  h2 { margin-bottom: 8px; font-size: 1.4rem; }
  p { color: var(--muted-foreground); font-size: 1rem; line-height: 1.55; }
}
