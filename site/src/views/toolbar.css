.toolbar { display: flex; align-items: center; gap: 0.125rem }
.hint-button { background: #ffe169; color: var(--ink) }
