.size-tag {
  position: relative;
  display: inline-grid;
  place-items: center;
  flex: none;
  width: 1.55em;
  height: 1.55em;
  border-radius: 0.3em;
  background: var(--wool, var(--ink));
  color: #fff;
  font-weight: 700;
  line-height: 1;
  outline: 1px dashed #fff9;
  outline-offset: -0.18em;
}

.coins { font-weight: 700; white-space: nowrap; }

.coins::before {
  content: "";
  display: inline-block;
  box-sizing: border-box;
  width: 0.85em;
  height: 0.85em;
  margin-right: 0.18em;
  vertical-align: -0.08em;
  border: 1px solid #8a5f0c;
  border-radius: 50%;
  background: radial-gradient(var(--gold) 42%, #ffe59a 48%);
}
