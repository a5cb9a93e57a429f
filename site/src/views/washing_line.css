.wash { --thread: #9fc3cf; background: linear-gradient(#d3eaf0, #eef6ee); }
.washing-line { display: grid; grid-template-columns: repeat(auto-fill, minmax(4.375rem, 1fr)); row-gap: 8px; }

.pegged { position: relative; display: flex; flex-direction: column; align-items: center; font-size: 0.75rem; text-align: center; }

/* Each hat has its own stretch of line, and a peg that reaches down to it. */
.pegged::before, .pegged::after { content: ""; position: absolute; }
.pegged::before { inset: 0 0 auto; height: 8px; border-bottom: 2px solid #8a6d55; border-radius: 0 0 50% 50% / 0 0 100% 100%; }
.pegged::after { top: 2px; width: 5px; height: 38px; background: linear-gradient(#b9803f 14px, #0000 0), linear-gradient(90deg, #0000 2px, #8a6d55 0 3px, #0000 0); }

.picture { z-index: 1; width: 64px; height: 54px; overflow: visible; transform-origin: top; animation: sway 3s ease-in-out infinite alternate; }
.pegged:nth-child(even) .picture { animation-delay: -1.3s; }
.pegged.back .picture { transform-origin: 50% 70%; animation: shrink 1.4s cubic-bezier(0.6, -0.5, 0.4, 1.6); }

.sizes { display: flex; align-items: center; gap: 2px; }
.when { margin: 2px 0.25rem 0; color: var(--faded-ink); line-height: 1.2; }
.back .when { color: var(--gain); font-weight: 700; letter-spacing: -0.02em; }

@keyframes sway { from { rotate: -3deg; } to { rotate: 3deg; } }
@keyframes shrink { from { scale: 1.4; } }
