.toolbar { display: flex; flex-wrap: wrap; justify-content: space-between; gap: 0.4rem 1rem }
.group { display: flex; align-items: center; gap: 0.25rem }
.sample { flex: none; width: 1.2rem; height: 1.3rem }
select { width: auto }
