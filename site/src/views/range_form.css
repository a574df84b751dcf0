form { align-items: center; gap: 0.5rem; font-size: 0.88rem; }
select { flex: none; width: 7rem; }
input { flex: none; width: 5rem; }
