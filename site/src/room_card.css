article { --wall-height: 1.75rem; display: flex; flex-direction: column; gap: 0.875rem; break-inside: avoid }
h2 { overflow-wrap: anywhere }
footer { margin-top: auto; --gap: 0.5rem }

@media print { footer { display: none } }
