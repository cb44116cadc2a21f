@import "stet/look";

@palette { color: #ff5c9a; gray: cool; buttons: ink }

:root {
  --font-heading: "Iowan Old Style", "Palatino Linotype", Palatino, Georgia, "Liberation Serif", serif;
  --night: #0a191e;
  --panel: #12272e;
  --edge: #27444c;
  --cream: #f7eedd;
  --mist: #a3bcbd;
}

body { background: var(--night); }

/* The garden is as large as will leave room for the bars above and below it. */
.game {
  display: grid;
  grid-template:
    "top top" auto
    "stage portraits" auto
    "controls portraits" 1fr / minmax(0, max(30rem, (100dvh - 11.25rem) * 1000 / 660)) 18.5rem;
  gap: 0.75rem 1rem;
  justify-content: center;
  padding: 0.75rem 1rem;
  background: var(--night);
  color: var(--cream);
}

.game > header { grid-area: top; display: flex; flex-wrap: wrap; align-items: center; gap: 0.5rem 1.5rem; }
h1 { margin: 0; font-size: 1.75rem; font-weight: 500; }
h1 em { padding-right: 0.1em; background: linear-gradient(90deg, #ff6680, #ffc83d, #4be3a0); background-clip: text; color: transparent; }

.stage { grid-area: stage; position: relative; }
#garden { display: block; width: 100%; height: auto; border-radius: 1rem; touch-action: none; user-select: none; -webkit-user-select: none; }
