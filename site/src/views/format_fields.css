.format { display: grid; grid-template-columns: repeat(auto-fit, minmax(7rem, 1fr)); gap: 0.75rem; }
select { width: 100%; }
.switches { display: grid; gap: 0.4rem; }
