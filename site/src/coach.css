/* It has room to spare, so that the tray stays put when the remark changes. */
.coach { display: grid; align-content: center; min-height: 4.3rem; padding: 0 1rem; border-radius: var(--wobbly); background: rgb(0 0 0 / 0.22); font-size: 1.05rem; line-height: 1.3; }
p { margin: 0; }
.astray { color: var(--pink); }

@media (max-width: 34rem) {
  .coach { min-height: 4.5rem; padding: 0 0.6rem; font-size: 0.9rem; line-height: 1.25; text-align: center; }
}
