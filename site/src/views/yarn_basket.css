.panel.basket { grid-template-columns: minmax(0, 1fr) 200px max-content; align-items: center; column-gap: 20px; }
.picture { width: 100%; }
li { display: flex; align-items: center; gap: 6px; font-size: 0.88rem; }

@media (max-width: 640px) {
  .panel.basket { grid-template-columns: minmax(0, 200px) minmax(7.5rem, 1fr); }
  header { grid-column: span 2; }
}
