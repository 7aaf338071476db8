.gauge {
  margin: 0 0.6rem 0.8rem;
}

p {
  display: flex;
  flex-wrap: wrap;
  align-items: baseline;
  column-gap: 1rem;
  margin: 0;
}

.count {
  justify-content: space-between;
  font: 1.15rem / 1.2 var(--font-heading);
}

.count b {
  font-size: 1.9rem;
  line-height: 1;
}

.bar {
  display: block;
  width: 100%;
  height: 18px;
  margin-block: 0.25rem 0.1rem;
}

rect {
  fill: var(--color);
  transition: width 0.7s, x 0.7s;
}

.track { --color: var(--line) }
.words { --color: var(--clay) }
.definitions { --color: #8fb8ee }
.excess { --color: #e0705a }

.saving {
  --color: rgb(17 26 46 / 0.6);
  transition: none;
}

.edge {
  stroke: var(--chalk);
  stroke-width: 2;
}

.legend {
  color: var(--faint);
  font-size: 0.82rem;
}

.key::before {
  content: "";
  display: inline-block;
  width: 0.6rem;
  height: 0.6rem;
  margin-right: 0.35rem;
  border-radius: 2px;
  background: var(--color);
}

.teacher {
  margin-left: auto;
}

@variant phone {
  .gauge {
    position: sticky;
    top: 0;
    z-index: 2;
    margin: -1rem -0.6rem 0;
    padding: 0.5rem 0.9rem 0.35rem;
    border-bottom: 1px solid var(--line);
    background: var(--panel);
  }

  .count {
    font-size: 1rem;
  }

  .count b {
    font-size: 1.4rem;
  }
}
