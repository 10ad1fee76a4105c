header, form { display: flex; flex-flow: row wrap; gap: 0.5rem 1rem; align-items: center; }
hgroup { flex: 1 1 20rem; }

.edge-of-part, label, .buttons { display: flex; gap: 0.5rem; align-items: center; }
input { width: 4.5rem; font-variant-numeric: tabular-nums; }
select { width: auto; }

.alert { margin: 0; }
