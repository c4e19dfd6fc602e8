/* The stripes are an airmail envelope's. */
.message {
  padding-top: 1.6rem;
  background:
    repeating-linear-gradient(-55deg, #c8412e 0 14px, var(--paper) 0 22px, #2b5fa8 0 36px, var(--paper) 0 44px)
      top / 100% 7px no-repeat,
    var(--paper);
}

header {
  display: flex;
  align-items: center;
  gap: 0.75rem;
  padding-bottom: 0.75rem;
  border-bottom: 1px solid var(--rule);

  div { flex: 1; line-height: 1.3; }
}

.lots { display: grid; gap: 0.4rem; padding: 0; list-style: none; }

.lots li {
  margin: 0;
  padding: 0.5rem 0.7rem;
  border-radius: 5px;
  background: var(--tint);
  font-weight: 600;
}
