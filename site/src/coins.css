.coins { display: inline-flex; align-items: center; gap: 0.2em; font-variant-numeric: tabular-nums }

.coins::before {
  content: "";
  flex: none;
  width: 0.85em;
  height: 0.85em;
  border-radius: 50%;
  background: radial-gradient(circle, #ffe08f 38%, #e8a428 44% 54%, #ffd364 60%);
  box-shadow: inset 0 0 0 1px #b9760f;
}
