.carried {
  position: fixed;
  z-index: 10;
  display: flex;
  gap: 8px;
  align-items: center;
  width: 170px;
  padding: 12px 8px 12px 12px;
  border: 4px solid;
  border-image: var(--airmail) 4;
  background: var(--paper);
  box-shadow: 0 14px 28px rgb(0 0 0 / 0.45);
  font-weight: 700;
  line-height: 1.15;
  pointer-events: none;
  translate: -50% -75%;
  rotate: -6deg;
  transition: scale 0.15s, rotate 0.15s, translate 0.15s;
}

.carried.over-bag { scale: 0.55; rotate: -70deg; translate: -50% -100%; }
