.paste {
  --code-min-height: 11rem;
  --code-max-height: 15rem;
  width: 44rem;
  max-width: calc(100vw - 1.5rem);
}

p { margin: 0; }
.roles { display: grid; grid-template-columns: repeat(auto-fit, minmax(8rem, 1fr)); gap: 0.6rem; }
select { width: 100%; min-width: 0; }
