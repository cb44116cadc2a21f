@import "stet/look";

@palette { color: #ff5c9a; gray: cool; buttons: ink }

:root {
  --font-heading: "Iowan Old Style", "Palatino Linotype", Palatino, Georgia, "Liberation Serif", serif;
  --night: #0a191e;
  --panel: #12272e;
  --edge: #27444c;
  --cream: #f7eedd;
  --mist: #a3bcbd;
}

/* The garden is as large as will leave room for the bars above and below it. */
.game {
  display: grid;
  grid-template:
    "top top" auto
    "stage portraits" auto
    "controls portraits" 1fr / minmax(0, max(30rem, (100dvh - 11.25rem) * 1000 / 660)) 18.5rem;
  gap: 0.75rem 1rem;
  justify-content: center;
  min-height: 100dvh;
  padding: 0.75rem 1rem;
  background: var(--night);
  color: var(--cream);
}

.game > header { grid-area: top; display: flex; flex-wrap: wrap; align-items: center; gap: 0.5rem 1.5rem; }
h1 { margin: 0; font-size: 1.75rem; font-weight: 500; }
h1 em { padding-right: 0.1em; background: linear-gradient(90deg, #ff6680, #ffc83d, #4be3a0); background-clip: text; color: transparent; }

.stage { grid-area: stage; position: relative; }
#garden { display: block; width: 100%; height: auto; border-radius: 1rem; touch-action: none; user-select: none; -webkit-user-select: none; }

.controls { grid-area: controls; align-self: start; display: grid; grid-template-columns: 1fr minmax(0, 20rem) 1fr; align-items: center; gap: 0.75rem 2rem; }
.gauge { gap: 0.35rem; color: var(--mist); font-variant-numeric: tabular-nums; }
.gauge span { display: flex; justify-content: space-between; }
.gauge b { color: var(--cream); }
.energy { --fill: #4be3a0; }
.daylight { --fill: #ffc36b; }

progress { appearance: none; display: block; width: 100%; height: 0.5rem; border: 0; border-radius: 1rem; overflow: hidden; background: var(--edge); }
progress::-webkit-progress-bar { background: none; }
progress::-webkit-progress-value { background: var(--fill); transition: none; }
progress::-moz-progress-bar { background: var(--fill); }

#flare { height: 3.75rem; gap: 0.75rem; border: 0; border-radius: 2rem; background: var(--cream); color: var(--night); font-size: 1.15rem; font-weight: 600; touch-action: none; user-select: none; -webkit-user-select: none; }
#flare.flaring { background: linear-gradient(90deg, #ff6d8c, #ffab66, #ffe46b, #6bf2a6, #73c9ff, #d09bff); box-shadow: 0 0 2rem #ffffff44; }
#flare kbd { border: 1px solid #0a191e55; background: none; color: inherit; font-size: 0.75rem; }
