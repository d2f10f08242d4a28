/* It has a row of its own under the top bar, and then holds the window's top edge. */
.unsaved {
  position: sticky;
  top: 0;
  z-index: 10;
  display: flex;
  align-items: center;
  justify-content: center;
  gap: 0.5rem;
  margin: 0 0 0.6rem;
  padding: 0.4rem 1rem;
  background: var(--fault);
  color: var(--paper);
  font-size: 0.9rem;
  font-weight: 600;
  line-height: 1.25;
}
