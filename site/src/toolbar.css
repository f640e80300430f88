.toolbar { display: flex; flex-wrap: wrap; justify-content: space-between; gap: 0.4rem 1rem }
.group { display: flex; align-items: center; gap: 0.25rem }
.sample { flex: none; width: 1.2rem; height: 1.3rem }
select { width: auto }

/* On a small laptop the tools close up, since a second row would come out of the chart's height. */
@media (1180px < width <= 1350px) {
  .toolbar { column-gap: 0.4rem }
  button { gap: 0.2rem; padding-inline: 0.35rem }
  button.icon { width: 1.8rem; min-width: 0 }
}

@media (max-width: 860px) {
  .group { flex: auto; flex-wrap: wrap; justify-content: space-between; gap: 0.15rem }
  button { gap: 0.2rem; padding-inline: 0.35rem; font-size: 0.88rem }
  button.icon { width: 2.1rem; min-width: 0 }
  select { flex: 1 }
  .toolbar > select { flex: auto }
}
