/* The offers take the height that's left and scroll in it, so that the buttons stay in view. */
.deciding:has(:global(#offers)) { display: flex; flex-direction: column; }
form:has(:global(#offers)) { display: flex; flex-direction: column; min-height: 0; }

@media (width > 48rem) {
  .deciding:has(:global(#offers)) { width: min(46rem, 94vw); max-width: none; }
}
