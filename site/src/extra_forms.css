.price-fields { display: grid; grid-template-columns: repeat(auto-fit, minmax(7rem, 1fr)); align-items: start; gap: 0.75rem }
