.palette { --symbol-size: 1.3rem; --symbol-line: 3; display: flex; align-items: center }
.verb { width: 4.2rem; white-space: nowrap }
button { padding-inline: 0.55rem }

@container (max-width: 50rem) {
  .word { display: none }
}

@container (max-width: 22rem) {
  button { padding-inline: 0.3rem }
}
