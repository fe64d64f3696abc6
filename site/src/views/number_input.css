input { width: 4.2rem; min-height: 0; height: 1.65rem; padding: 0 0.45rem; text-align: right }

@media screen and (max-width: 800px) { input { width: 5rem; height: 2rem } }
