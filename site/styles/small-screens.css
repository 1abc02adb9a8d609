@media (max-width: 1180px) {
  .verdict { grid-template-columns: 1fr; }
  .verdict p { display: flex; align-items: center; min-height: 2.3em; font-size: 1.25rem; }
  .rates { grid-template-columns: repeat(3, 1fr); }
  .heap { flex-wrap: wrap; align-content: start; gap: 0 8px; }
  .heap dt { flex-basis: 100%; }
  .scene { height: clamp(340px, 100vh - 350px, 560px); }
}

@media (max-width: 940px) {
  .masthead { grid-template-columns: 1fr auto; column-gap: 8px; }
  .story { order: 1; grid-column: 1 / -1; }
  .bench { grid-template-columns: minmax(0, 1fr); gap: 12px; }
  .panels { grid-template-columns: repeat(auto-fit, minmax(min(330px, 100%), 1fr)); }
  .scene { height: clamp(320px, 62vw, 480px); }
  .chart { height: 210px; }
  .lessons ol { grid-template-columns: 1fr 1fr; }
}

@media (max-width: 600px) {
  main { padding-inline: 8px; }
  .masthead, .explanation, .lessons h2, .examples { padding-inline: 8px; }
  .masthead h1 { font-size: 1.55rem; }
  .verdict, .toolbar, .panel { padding-inline: 12px; }
  .pool { padding-inline: 10px; }
  .pool dl { gap: 6px; }
  .heap { column-gap: 5px; }
  .heap dt { font-size: 0.72rem; }
  .heap small { font-size: 0.64rem; }
  .heap dd { font-size: 1.25rem; }
  .cutoff input { width: 4.6rem; padding-inline: 2px; }
  .best-note { order: 0; }
  .sum { order: 1; flex-basis: 100%; }
  .lessons ol, .explanation { grid-template-columns: 1fr; }
}

@media (max-width: 370px) {
  .heap small { display: none; }
  .panel [role="tablist"] { gap: 10px; }
}
