@import "stet/look";

@palette { color: #ff5c9a; gray: cool; buttons: ink }

:root {
  --font-heading: "Iowan Old Style", "Palatino Linotype", Palatino, Georgia, "Liberation Serif", serif;
  --night: #0a191e;
  --panel: #12272e;
  --edge: #27444c;
  --cream: #f7eedd;
  --mist: #a3bcbd;
}

/* The garden is as large as will leave room for the bars above and below it. In a short window the
   top bar may scroll away, but the garden and its controls always fit together. */
.game {
  --with-both-bars: calc((100dvh - 9.5rem) * 1000 / 660);
  --with-controls: calc((100dvh - 5.5rem) * 1000 / 660);
  display: grid;
  grid-template:
    "top top" auto
    "stage portraits" auto
    "controls portraits" 1fr / minmax(0, clamp(var(--with-both-bars), 30rem, var(--with-controls))) 18.5rem;
  gap: 0.75rem 1rem;
  justify-content: center;
  min-height: 100dvh;
  padding: 0.75rem 1rem;
  background: var(--night);
  color: var(--cream);
}

.game > header {
  grid-area: top;
  display: flex;
  flex-wrap: wrap;
  align-items: center;
  gap: 0.5rem 1.5rem;
}

h2, h3 { font-family: var(--font-heading); }
h1 { margin: 0; font-size: 1.75rem; font-weight: 500; }
h1 em {
  padding-right: 0.1em;
  background: linear-gradient(90deg, #ff6680, #ffc83d, #4be3a0);
  background-clip: text;
  color: transparent;
}

nav { display: flex; gap: 0.35rem; margin-inline: auto; }
nav button {
  display: grid;
  place-items: center;
  gap: 0;
  width: 3.25rem;
  height: 2.5rem;
  padding: 0.25rem 0;
  border: 1px solid var(--edge);
  border-radius: 0.6rem;
  color: var(--mist);
  font-weight: 600;
  line-height: 1;
}

nav button:hover { background: var(--panel); }
nav button[aria-pressed="true"] {
  border-color: var(--cream);
  background: var(--panel);
  color: var(--cream);
}

nav .season { width: 5rem; }
nav span { display: flex; color: #587880; font-size: 0.6rem; }
nav span svg { width: 0.65rem; height: 0.65rem; }
.tools { display: flex; flex: 1; justify-content: end; max-width: 18.5rem; }

.help, .chooser { background: var(--panel); color: var(--cream); }
.help { width: 36rem; }
.help h2 { outline: none; font-size: 1.5rem; }
.help dl { display: block; }
.help dt { margin-top: 0.9rem; color: #ffc36b; font-weight: 600; }
.help dd { margin: 0; }
.help dd + dd { margin-top: 0.5rem; }

.chooser { width: 26rem; }
.chooser :is(h2, p) { margin: 0; }
.chooser h2 { font-size: 1.5rem; font-weight: 500; }
.chooser .verdict { min-height: 1lh; }
.chooser input { font-size: 1.25rem; font-variant-numeric: tabular-nums; }

.stage { grid-area: stage; position: relative; }
#garden {
  display: block;
  width: 100%;
  height: auto;
  border-radius: 1rem;
  touch-action: none;
  user-select: none;
  -webkit-user-select: none;
}

/* A press on a tag is a press on the garden. */
.tag {
  position: absolute;
  top: 0.6rem;
  right: 0.6rem;
  margin: 0;
  padding: 0.1rem 0.7rem;
  border-radius: 1rem;
  background: #0a191eaa;
  font-size: 0.8125rem;
  pointer-events: none;
}

/* This stays up all day, above the highest perch. */
.tag.second-try {
  inset: 0.4rem auto auto 0.6rem;
  color: #ffc36b;
  background: #0a191edd;
}

.controls {
  grid-area: controls;
  align-self: start;
  display: grid;
  grid-template-columns: minmax(6rem, 1fr) minmax(0, 20rem) minmax(6rem, 1fr);
  align-items: center;
  gap: 0.75rem 3%;
}

.gauge { gap: 0.35rem; color: var(--mist); font-variant-numeric: tabular-nums; }
.gauge span { display: flex; justify-content: space-between; }
.gauge b { color: var(--cream); }
.energy { --fill: #4be3a0; }
.daylight { --fill: #ffc36b; }

progress {
  appearance: none;
  display: block;
  width: 100%;
  height: 0.5rem;
  border: 0;
  border-radius: 1rem;
  overflow: hidden;
  background: var(--edge);
}

progress::-webkit-progress-bar { height: 100%; background: none; }
progress::-webkit-progress-value { height: 100%; background: var(--fill); transition: none; }
progress::-moz-progress-bar { background: var(--fill); }

#flare {
  height: 3.75rem;
  gap: 0.75rem;
  border: 0;
  border-radius: 2rem;
  background: var(--cream);
  color: var(--night);
  font-size: 1.15rem;
  font-weight: 600;
  touch-action: none;
  user-select: none;
  -webkit-user-select: none;
}

#flare.flaring {
  background: linear-gradient(90deg, #ff6d8c, #ffab66, #ffe46b, #6bf2a6, #73c9ff, #d09bff);
  box-shadow: 0 0 2rem #ffffff44;
}

#flare:disabled { background: var(--edge); color: var(--mist); box-shadow: none; opacity: 1; }
#flare kbd { border: 1px solid #0a191e55; background: none; color: inherit; font-size: 0.75rem; }

.gallery { grid-area: portraits; }
.gallery > header {
  display: flex;
  align-items: baseline;
  justify-content: space-between;
  gap: 0.5rem;
  margin-bottom: 0.5rem;
}

.gallery h2 { margin: 0; font-size: 1.25rem; font-weight: 500; }
.gallery ul { display: grid; gap: 0.5rem; margin: 0; padding: 0; list-style: none; }
.score, .season-total { margin: 0; color: var(--mist); white-space: nowrap; }
.score b { color: var(--cream); font-size: 1.5rem; font-variant-numeric: tabular-nums; }
.season-total { margin-left: auto; }
.season-total b { color: #ffc36b; font-variant-numeric: tabular-nums; }
.legend { margin: 0.6rem 0.25rem 0; color: var(--mist); font-size: 0.8125rem; }

/* Beside the garden, six portraits leave the legend no room in a short window. */
@media (width > 52rem) and (height <= 47rem) {
  .gallery:has(li:nth-child(6)) .legend { display: none; }
}

.portrait {
  display: flex;
  align-items: center;
  gap: 0.5rem;
  margin: 0;
  padding: 0.4rem 0.7rem 0 0;
  overflow: hidden;
  border: 1px solid var(--edge);
  border-radius: 0.75rem;
  background: var(--panel);
}

.portrait canvas { flex: none; align-self: end; width: 7rem; height: auto; }
.portrait.won { border-color: #4be3a0; --points: #4be3a0; }
.portrait.alerted { border-color: #ff7a6e; --points: #ff7a6e; }
.facts {
  flex: 1;
  min-width: 0;
  padding-bottom: 0.4rem;
  color: var(--mist);
  font-size: 0.8125rem;
  line-height: 1.2;
}

.facts > :is(p, hgroup) {
  display: flex;
  align-items: center;
  justify-content: space-between;
  gap: 0.25rem;
  margin: 0;
  white-space: nowrap;
}

.facts h3 { margin: 0; color: var(--cream); font: 600 1.1rem / 1.1 var(--font-heading); }
.points { margin: 0; color: var(--points, var(--mist)); font-size: 1rem; font-weight: 700; }
.caption { color: var(--cream); }
.alarm {
  display: inline-block;
  width: 0.55em;
  height: 0.55em;
  margin-left: 0.45em;
  rotate: 45deg;
  background: var(--sight);
}

/* Two tries can leave more marks than fit on one line. */
.facts > .standing:has(.alarm) { align-items: baseline; }
.standing > :has(.alarm) { white-space: normal; }

/* Her worth is only a prospect, so it's quiet beside the points. The row stays when she's won. */
.prospect { min-height: 1.2em; }
.worth { font-style: italic; }
.marks { display: flex; gap: 0.1em; margin-left: auto; }
.mark {
  width: 0.8em;
  height: 0.8em;
  background: var(--sight);
  clip-path: polygon(
    22% 0, 50% 28%, 78% 0, 100% 22%, 72% 50%, 100% 78%, 78% 100%, 50% 72%, 22% 100%, 0 78%, 28% 50%, 0 22%
  );
}

.wish { color: color-mix(in srgb, var(--sight) 80%, white); }

.strip {
  display: flex;
  height: 0.5rem;
  margin-top: 0.2rem;
  overflow: hidden;
  border: 1px solid var(--edge);
  border-radius: 1rem;
  background: var(--edge);
}

.strip i { min-width: 2px; background: var(--sight); }
.forecast { display: flex; gap: 0.2rem; }
.forecast i { width: 0.45rem; height: 0.45rem; border-radius: 50%; background: #35555d; }
.forecast .good { background: #ffc36b; }
.forecast .now { outline: 1px solid var(--cream); outline-offset: 1px; }

.sight-black { --sight: #0d0c14; }
.sight-leaves { --sight: repeating-linear-gradient(120deg, #17452a 0 3px, #3d7c42 3px 6px); }
.sight-red { --sight: #ff2e5b; }
.sight-orange { --sight: #ff8629; }
.sight-gold { --sight: #ffdc38; }
.sight-green { --sight: #35ec84; }
.sight-blue { --sight: #33b1ff; }
.sight-violet { --sight: #bb6bff; }

.notice {
  z-index: 1;
  grid-area: stage;
  place-self: center;
  display: grid;
  gap: 1rem;
  padding: 1.5rem 2rem;
  border: 1px solid #ffffff22;
  border-radius: 1rem;
  background: #0a191ee6;
  text-align: center;
  animation: appear 0.3s;
}

.notice :is(h2, p, ul) { margin: 0; }
.notice h2 { font-size: 1.75rem; font-weight: 500; }
.notice footer { display: flex; justify-content: center; gap: 0.75rem; }
.notice button { height: 2.75rem; padding-inline: 1.5rem; border-radius: 2rem; font-size: 1rem; }
.notice .primary { background: var(--cream); color: var(--night); font-weight: 600; }
.welcome {
  grid-area: controls;
  place-self: start stretch;
  grid-template-columns: 1fr auto;
  align-items: center;
  padding: 0;
  border: 0;
  text-align: left;
}

.welcome button { align-self: start; width: min(16rem, 24vw); height: 3.75rem; font-size: 1.15rem; }
.welcome h2 { font-size: 1.4rem; }
.welcome p, .total { color: var(--mist); }
.total b { color: var(--cream); font-size: 2.5rem; line-height: 1; }
.results ul { justify-self: center; padding: 0; }
.results li {
  display: flex;
  align-items: center;
  gap: 0.6rem;
  margin: 0;
  color: var(--mist);
  font-size: 1rem;
}

.results li span { font-size: 1.3rem; }
.results .earned { color: var(--cream); }
.earned svg { color: #ffdc38; fill: currentColor; }

.season-results { gap: 0.75rem; width: min(30rem, 100%); }
.season-results hgroup { margin: 0; }
.outcome { color: var(--mist); }
.outcome b { color: var(--cream); font-size: 1.25em; }
.season-results :is(th, td) { height: 2rem; padding: 0 0.6rem; white-space: nowrap; }
.season-results .row-link {
  height: auto;
  min-height: 0;
  padding: 0;
  color: #ffc36b;
  font-size: inherit;
  text-decoration: underline;
  white-space: nowrap;
}

.season-results td:has(small) { line-height: 0.9; white-space: normal; }
.season-results td small { color: #ffc36b; white-space: nowrap; }
.season-results th { background: var(--panel); }
.season-results tr { --row-background: var(--panel); }
.season-results tr:has([aria-current="true"]) { --row-background: #2f5560; }
.stars { display: flex; justify-content: end; color: #587880; }
.stars i { display: flex; }

@keyframes appear { from { opacity: 0; } }

/* All of the above is the layout for a wide window. A small window follows just one path through the
   blocks below. None of them undoes another, but for the two lines under "short".

     small: up to 52rem wide, or short and sideways
       tall: over 52rem high
       phone: up to 52rem high
         upright
           short: such as 375 by 553
         sideways */

/* Small */
@media (width <= 52rem), (height <= 30rem) and (aspect-ratio >= 5/3) {
  .game {
    --one-column: "top" auto "stage" auto "controls" auto "portraits" 1fr / minmax(0, 1fr);
    --small-garden: calc((100dvh - 8rem) * 1000 / 660);
  }

  .game > header { justify-content: space-between; }
  nav { order: 1; width: 100%; }
  nav button { flex: 1; min-width: 0; }
  nav .season { flex: 1.6; font-size: 0.8125rem; }
  .tools { flex: none; }
  .stage { justify-self: center; }
  #flare kbd { display: none; }

  .facts { font-size: 0.6875rem; }
  .facts h3, .points { font-size: 0.8125rem; }
  .forecast { gap: 2px; }
  .forecast i { width: 5px; height: 5px; }

  .notice { max-width: none; margin: 0; padding: 0.75rem 1rem; background: var(--panel); }
  .welcome { place-self: stretch; }
  .welcome h2 { font-size: 1.1rem; }

  /* A season's rows cover the garden, so that their portraits stay close by. */
  .notice.season-results {
    grid-area: stage / stage / controls / controls;
    place-self: stretch;
    align-content: center;
    gap: 0.375rem;
    width: auto;
    padding: 0.375rem 0.875rem;
  }

  .season-results h2 { font-size: 1.25rem; line-height: 1.2; }
  .season-results hgroup p { font-size: 0.8125rem; line-height: 1.3; }
  .season-results :is(th, td) { height: 1.75rem; }
  .season-results:has(.one-star) :is(th, td) { height: 1.625rem; }
  .season-results footer button { height: 2.5rem; min-height: 0; }
  .season-results footer button:not(:only-child) { flex: auto; max-width: 12rem; padding-inline: 0.25rem; }

  /* Tall. It's one column, with room for the big button to have a row of its own. */
  @media (height > 52rem) {
    .game { grid-template: var(--one-column); padding: 0.5rem; }
    .game > header { gap: 0.25rem; }
    h1 { font-size: 1.5rem; }
    .stage { width: min(100%, var(--small-garden)); }
    .notice:not(.welcome, .season-results) { grid-area: controls; place-self: stretch; }
    .controls { grid-template-columns: 1fr 1fr; gap: 0.75rem 1rem; }
    #flare { grid-area: 2 / 1 / 3 / 3; }
    .gallery ul { grid-template-columns: repeat(auto-fill, minmax(10.5rem, 1fr)); }
    .portrait { gap: 0.25rem; padding-right: 0.4rem; }
    .portrait canvas { width: 29%; }
  }

  /* Phone. The whole game fits the window, so that there's nothing to scroll during a day. */
  @media (height <= 52rem) {
    .game { gap: 0.375rem; padding: 0.375rem; }
    .game > header { gap: 0.125rem; }
    nav button { height: 2rem; min-height: 0; padding: 0.125rem 0; }
    .tools button { height: 2.25rem; min-height: 0; }
    .controls { grid-template-columns: minmax(5rem, 1fr) minmax(0, 2fr) minmax(5rem, 1fr); gap: 0.5rem; }
    .gauge { font-size: 0.75rem; }
    #flare { height: 3.25rem; padding: 0; font-size: 1rem; white-space: normal; }

    .gallery { container-type: inline-size; }
    .gallery > header { margin-bottom: 0.125rem; line-height: 1.1; }
    .gallery h2, .score b { font-size: 1.125rem; }
    .gallery:has(li:nth-child(5)) .legend { display: none; }
    .facts { padding-bottom: 0.25rem; }
    .strip { height: 0.375rem; margin-top: 0.125rem; }

    /* Two portraits fit across 360 pixels even beside a scroll bar, which would otherwise never go away. */
    @container (width >= 20.75rem) {
      .gallery ul { grid-template-columns: repeat(auto-fill, minmax(10.25rem, 1fr)); gap: 0.25rem; }
      .portrait { gap: 0.125rem; padding: 0.125rem 0.3rem 0 0; }
      .portrait canvas { width: 29%; }
    }

    /* A portrait that's too narrow for a picture beside its facts has it beside the name. */
    @container (width < 20.75rem) {
      .gallery ul { grid-template-columns: repeat(auto-fill, minmax(7.75rem, 1fr)); gap: 0.125rem; }
      .portrait { display: grid; align-items: start; gap: 0; padding: 0 0.25rem; }
      .portrait > * { grid-area: 1 / 1; }
      .portrait canvas { align-self: start; width: 2.8rem; margin-left: -0.25rem; }
      .facts > hgroup {
        flex-direction: column;
        align-items: end;
        justify-content: center;
        gap: 0;
        height: 2rem;
      }
    }

    /* Upright, which is any phone that isn't sideways. It's one column. */
    @media (height > 30rem), (aspect-ratio < 5/3) {
      .game { grid-template: var(--one-column); }
      h1 { font-size: 1.25rem; }
      .stage { width: min(100%, var(--small-garden)); }
      .notice:not(.welcome, .season-results) { grid-area: controls; place-self: stretch; }

      /* Short, as under a browser's bars. The choice of garden goes first, so that it alone scrolls
         away during a day, and Pause and the rivals' alarms stay in view. garden_view.stet does that
         scrolling, so its `upright_phone` has to be the start of this condition. */
      @media (width <= 30rem) and (orientation: portrait) and (height <= 39rem) {
        .game { row-gap: 0.25rem; }
        nav { order: -1; }
      }
    }

    /* Sideways. The garden and its controls have the whole height, and all else goes beside them.
       The garden gives up some of its width to make room for two portraits in a row. */
    @media (height <= 30rem) and (aspect-ratio >= 5/3) {
      .game {
        --garden: clamp(var(--small-garden), 100vw - 18.25rem, var(--with-controls));
        grid-template:
          "stage top" min-content
          "stage portraits" auto
          "controls portraits" 1fr / var(--garden) minmax(0, 1fr);
      }

      h1 { font-size: 1rem; }
      nav { gap: 0.2rem; }
      .stage { width: 100%; }
      .notice:not(.welcome, .season-results) { grid-area: stage / stage / controls / controls; }
    }
  }
}
