.today { font-size: 1.1rem; color: var(--primary-text) }
.later { display: inline-grid; line-height: 1.3 }
