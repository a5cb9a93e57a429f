.stall { container-type: inline-size; position: relative; overflow: hidden; padding-top: 58px; outline: none; }

/* The awning: stripes, with a scallop under each. */
.stall::before {
  content: "";
  position: absolute;
  inset: 0 0 auto;
  height: 44px;
  background:
    repeating-linear-gradient(90deg, #c2452d 0 40px, #f3dfb8 40px 80px) 0 0 / 100% 24px no-repeat,
    radial-gradient(circle at 20px 24px, #c2452d 19.5px, #0000 20px) 0 0 / 80px 44px,
    radial-gradient(circle at 60px 24px, #f3dfb8 19.5px, #0000 20px) 0 0 / 80px 44px;
  filter: drop-shadow(0 2px 2px #0004);
}

header { display: flex; flex-wrap: wrap; align-items: center; gap: 8px; }
header > div { flex: 1 1 15rem; }

.stall .offers { --wide-columns: repeat(4, minmax(0, 1fr)); gap: 14px 4px; margin: 8px -6px 0; }
.offer { position: relative; display: flex; flex-direction: column; gap: 8px; padding: 6px; border-radius: 16px; }
.lit { background: color-mix(in srgb, var(--wool) 13%, transparent); }
.goods { display: flex; border-radius: 12px; }
.sold .goods { opacity: 0.35; }

.rosette {
  position: absolute;
  top: -0.5rem;
  align-self: center;
  padding: 0 12px;
  border: 1px solid #b9851a;
  border-radius: 99px;
  background: var(--gold);
  font-size: 0.8rem;
  font-weight: 700;
}

.stamp { align-self: center; padding: 4px 10px; border: 3px double; border-radius: 6px; color: var(--gain); font-weight: 700; rotate: -5deg; animation: stamp 0.2s; }

@keyframes stamp { from { opacity: 0; scale: 2; } }

@media (max-width: 640px) {
  header > div { flex-basis: 100%; }
}
