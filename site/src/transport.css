.transport { display: flex; align-items: center; gap: 0.6rem }
.pace { width: 10.5rem; gap: 0; margin-right: 0.5rem; font-weight: normal; font-style: italic; white-space: nowrap }
.go { width: 7.5rem; height: 2.8rem; font-size: 1.2rem }
