@import "stet/look";
@import "./screens.css";

@palette { color: #e6b45c; gray: cool }

/* The room is lapis blue and the work is clay, whatever the device's theme. */
:root {
  --font-heading: "Iowan Old Style", "Palatino Linotype", Palatino, Georgia, "Liberation Serif", serif;
  --night: #111a2e;
  --panel: #19243d;
  --line: #2e3c5e;
  --chalk: #f1e7d3;
  --faint: #a9b2c8;
  --gold: #e9bc68;
  --good: #8fd6b0;
  --spilled: #f59b85;
  --clay: #cfab7e;
  --incised: #3e2612;
  background: var(--night);
}

body {
  color: var(--chalk);
  background: radial-gradient(ellipse 60rem 38rem at 50% 24rem, #23345a, transparent) var(--night);
  min-height: 100dvh;
}

.school {
  --background: var(--night);
  --card: var(--panel);
  --popover: var(--panel);
  --secondary: #283656;
  --accent: #33436a;
  --border: var(--line);
  max-width: 88rem;
  margin-inline: auto;
  padding: 0 1.5rem 1.5rem;
  overflow-wrap: break-word;
  color: var(--chalk);
  background: none;
}

h1, h2, h3 {
  margin: 0;
  font-family: var(--font-heading);
  letter-spacing: 0;
}

.masthead {
  display: flex;
  flex-wrap: wrap;
  align-items: center;
  gap: 0.6rem 1rem;
  padding-block: 0.7rem;
  margin-bottom: 1rem;
  border-bottom: 1px solid var(--line);
}

.masthead hgroup {
  flex: 1;
  min-width: 0;
}

.masthead hgroup p {
  margin: 0;
  color: var(--faint);
}

.masthead h1 {
  font-size: 1.55rem;
  color: var(--gold);
}

.exercise-name {
  display: none;
  flex-basis: 100%;
  margin: 0.2rem 0 -0.4rem;
  font: 700 1.15rem var(--font-heading);
}

.wrong-address {
  margin: 0 0 1.75rem;
}

.desk {
  display: grid;
  grid-template: "lesson tablet bench" / minmax(19rem, 1fr) minmax(0, 1.65fr) minmax(18rem, 1fr);
  gap: 1rem 1.75rem;
  align-items: start;
}

.tablet-side {
  grid-area: tablet;
}

.pigment-0 { --pigment: #7fb2f0 }
.pigment-1 { --pigment: #f0876c }
.pigment-2 { --pigment: #7fd0a2 }
.pigment-3 { --pigment: #f3cf55 }
.pigment-4 { --pigment: #c9a0ee }
.pigment-5 { --pigment: #62cfd6 }
.pigment-6 { --pigment: #f5a3c7 }
.pigment-7 { --pigment: #b9d662 }
.pigment-8 { --pigment: #f4f0e6 }
.pigment-9 { --pigment: #f5a34b }
.pigment-10 { --pigment: #a3aef7 }
.pigment-11 { --pigment: #b8c4c2 }

/* A tablet that has been handed in is baked in the kiln. */
.fired {
  --clay: #d9905f;
}

.lesson-side, .bench {
  grid-area: lesson;
  display: grid;
  grid-template-columns: 100%;
  gap: 1rem;
}

.bench {
  grid-area: bench;
  align-content: start;
}

.panel {
  padding: 1rem;
  border: 1px solid var(--line);
  border-radius: 0.8rem;
  background: var(--panel);
}

.panel h2 {
  font-size: 1.15rem;
}

dialog h2 {
  margin-bottom: 0.3rem;
  font-size: 1.4rem;
  color: var(--gold);
  outline: none;
}

dialog footer {
  display: flex;
  flex-wrap: wrap;
  justify-content: end;
  gap: 0.5rem;
  margin-top: 1rem;
}

.aside {
  margin: 0;
  color: var(--faint);
}

.good {
  color: var(--good);
}

.bad {
  color: var(--spilled);
}

@variant narrow {
  .desk {
    grid-template: "tablet bench" auto "lesson bench" 1fr / minmax(0, 1.4fr) minmax(18rem, 1fr);
  }

  .bench {
    position: sticky;
    top: 0.5rem;
  }
}

/* On a phone everything is in one column, and the gauge and the stylus stay on the screen. */
@variant phone {
  .school {
    padding: 0 0.6rem;
  }

  .masthead {
    column-gap: 0.25rem;
    padding-bottom: 0.9rem;
  }

  .masthead hgroup {
    flex-basis: 100%;
  }

  .exercise-name {
    display: block;
  }

  .desk {
    display: flex;
    flex-direction: column;
    align-items: stretch;
    gap: 0.75rem;
  }

  .tablet-side, .bench {
    display: contents;
  }

  /* The tablet comes first, and then the signs, the hints and the word list. */
  .tablet-side > * {
    order: -1;
  }

  .lesson-side {
    display: flex;
    flex-direction: column-reverse;
    order: 1;
  }
}

/* Large text on a phone needs the width that a dialog's margins would take. */
@variant large-text {
  .school dialog {
    width: calc(100vw - 0.5rem);
    max-width: calc(100% - 0.5rem);
    padding-inline: 0.6rem;
  }
}

@media (prefers-reduced-motion: reduce) {
  * {
    animation: none !important;
    transition: none !important;
  }
}
