.big-brother {
  display: flex;
  align-items: center;
  justify-content: center;
  gap: 0.75rem;
  min-height: 2.75rem;
  outline: none;
}

.speech {
  flex: 1;
  min-width: 0;
  margin: 0;
  padding-left: 0.8rem;
  border-left: 3px solid var(--gold);
  font: italic 1.05rem / 1.3 var(--font-heading);
}
