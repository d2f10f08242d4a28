.top-bar {
  display: flex;
  flex-wrap: wrap;
  align-items: center;
  gap: 0.5rem clamp(0.25rem, 1.5vw, 1rem);
  padding: 0.6rem 1rem;
}

h1 {
  display: flex;
  align-items: center;
  gap: 0.5rem;
  margin: 0;
  font-size: 1.15rem;
  white-space: nowrap;
}

.tools { display: flex; align-items: center; margin-inline-start: auto }
select { width: auto; max-width: 100%; text-overflow: ellipsis }

@media screen {
  select { max-width: 16rem }
}
