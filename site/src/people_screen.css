.person { display: flex; align-items: center; gap: 0.75rem; padding-block: 0.25rem }
.person small { display: block; font-weight: normal }
