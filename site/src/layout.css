.night {
  --background: #141838;
  --sidebar: #141838;
  --accent: #2c3266;
  --secondary: #2c3266;
  --muted-foreground: #b4b9de;
  background: var(--background);
  color: var(--foreground);
}
.brand :global(svg) { color: var(--gold) }
.me { display: flex; align-items: center; gap: .5rem; color: inherit; text-decoration: none }

.entrance { display: grid; grid-template-columns: 1.1fr 1fr; min-height: 100dvh; padding: 0 }
.pitch {
  display: flex;
  flex-direction: column;
  gap: 1rem;
  padding: 2.5rem 3rem 0;
  font-size: 1.15rem;
}
.pitch .brand {
  display: flex;
  align-items: center;
  gap: .5rem;
  font-weight: 600;
  margin-bottom: auto;
}
.pitch p { max-width: 36rem }
.motto { margin-bottom: 0; font: 600 clamp(1.8rem, 4vw, 3rem) / 1.1 var(--font-heading) }
.entry {
  align-self: center;
  justify-self: center;
  width: min(24rem, 100% - 2rem);
  padding-block: 2rem;
}

.skyline {
  display: flex;
  gap: 2%;
  height: 36vh;
  margin-top: 2rem;
  border-top: 2px dashed #ffffff59;
}
.skyline div { flex: 1; display: flex; flex-direction: column; justify-content: end; gap: 2px }
.skyline span { background: var(--gold); border-radius: 3px 3px 0 0 }
.skyline span + span { background: #5560c9; border-radius: 0 }

@media (width < 48rem) {
  .entrance { grid-template-columns: 1fr; align-content: start }
  .pitch { padding: 1.5rem 1.5rem 0; font-size: 1rem }
  .skyline { height: 5rem; margin-top: 0 }
}
