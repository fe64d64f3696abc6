.solo { margin-top: -0.6rem }
.solo label { display: flex; align-items: center; justify-content: space-between; font-size: 0.86rem; font-weight: 400 }
.solo p { margin: 0; font-size: 0.8rem; color: var(--gap) }
