.level-treatment { --level: #4a58d0; --lettering: white; }
.level-day { --level: #17798c; --lettering: white; }
.level-dish { --level: #e8b04b; --lettering: #1d2030; }
.level-cell { --level: light-dark(#d9dce6, #3c445e); --lettering: var(--foreground); }

.division { display: grid; grid-template-columns: 6.2rem minmax(0, 1fr); align-items: center; font-size: 0.78rem; }
.bar { display: flex; align-items: center; height: 30px; overflow: hidden; border-radius: 6px; }

i {
  height: 100%;
  overflow: hidden;
  background: var(--level);
  color: var(--lettering);
  font: 600 0.75rem/30px var(--font-sans);
  text-align: center;
}

dl { display: grid; grid-template-columns: repeat(auto-fit, minmax(9rem, 1fr)); gap: 0.75rem; margin: 0.25rem 0 0; }
dl > div { display: block; padding-top: 0.4rem; border-top: 5px solid var(--level); }
dt { color: inherit; line-height: 1.25; }
dt strong { display: block; }
dd { margin: 0.15rem 0 0; font: 700 1.45rem var(--font-heading); }
dl .note { font-family: var(--font-sans); font-weight: 400; }

@media (max-width: 620px) {
  i { font-size: 0; }
}
