.buttons { display: inline-flex; gap: 0.125rem; white-space: nowrap }
