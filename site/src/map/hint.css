/* Its height is fixed, so that the map never moves under a pointer when the words change. */
.hint {
  display: grid;
  place-items: center;
  height: 2rem;
  margin: 0;
  padding: 0 0.75rem;
  background: var(--primary);
  color: var(--primary-foreground);
  font-size: 0.85rem;
  line-height: 1.25;
  text-align: center;
}

@media (max-width: 36rem) {
  .hint { height: 2.75rem }
}
