textarea { height: 14rem; max-height: none; field-sizing: fixed; font-family: var(--font-typed); white-space: pre; overflow-x: auto; }

@media (width > 56rem) {
  textarea { height: min(28rem, 100dvh - 23rem); }
}
