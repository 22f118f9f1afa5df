.banner {
  display: flex;
  align-items: center;
  gap: 0.75rem;
  min-height: 3.6rem;
  padding: 0.3rem 0.8rem;
  border-radius: 12px;
  background: #ffffff0d;
}

#status { flex: 1; margin: 0; color: var(--cream); line-height: 1.35; text-align: center }
.solved { background: #ffcf6e22; box-shadow: inset 0 0 0 1px #ffcf6e90 }
.refused { background: #ff506326; box-shadow: inset 0 0 0 1px #ff506380 }
.award { display: flex; font-size: 1.6rem }

/* There's room for three lines, so that the buttons below don't jump. */
@media (max-width: 799px) {
  .banner { min-height: 4.3rem; font-size: 0.85rem }
  .award { font-size: 1.1rem }

  /* After a win, the reason for a refused strike may need a fourth. */
  .refused.solved #status { font-size: 0.75rem; line-height: 1.2 }
}
