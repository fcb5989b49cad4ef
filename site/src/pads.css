.pads {
  position: absolute;
  inset: 0;
  display: flex;
  align-items: end;
  justify-content: space-between;
  padding: 18px;
  touch-action: none;
  user-select: none;
  -webkit-user-select: none;
}

.pads span {
  display: grid;
  place-items: center;
  width: 76px;
  height: 76px;
  border: 2px solid var(--side);
  border-radius: 22px;
  background: var(--glass);
  color: var(--side);
  font-size: 2rem;
}

.pads .left { --side: var(--left-bright); }
.pads .right { --side: var(--right-bright); }
.pads .held { background: var(--side); color: var(--ink); }

@media (forced-colors: active) {
  .pads .held { background: Highlight; color: HighlightText; }
}
