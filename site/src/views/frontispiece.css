figure { margin: 0 }
figcaption { display: grid; grid-template-columns: 7rem 1fr; align-items: center; margin: 0.4rem 3% 0; font-size: 1rem; font-weight: bold; color: var(--ink) }
input { width: 100% }
