.hint, .clue {
  margin: 0 0 10px;
  scroll-margin: 10px;
  padding: 10px 16px;
  border: 1px solid light-dark(#e3b94f, #8a7030);
  border-radius: 14px;
  background: light-dark(#fdf0c2, #40371f);
  font: 1.05rem/1.35 var(--font-heading);
}

.clue { border-color: light-dark(#9cc57e, #4c7a45); background: light-dark(#e9f3d6, #243a2b) }
