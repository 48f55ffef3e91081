/* The board is as large as will fit in the window, unless that would make it too small to read. */
.board {
  --unit: calc(100cqw / var(--width));
  container-type: inline-size;
  position: relative;
  width: min(100%, max(30rem, 100dvh - 6.5rem) * var(--width) / var(--height));
  margin-inline: auto;
  user-select: none;
}

svg { display: block; width: 100% }
