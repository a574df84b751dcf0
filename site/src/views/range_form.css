form { align-items: center; gap: 0.5rem; font-size: 0.88rem; }
select { flex: none; width: 7rem; }
input { flex: none; width: 5rem; }

/* A day's name can be of any length, and mustn't widen a phone's page. */
.when { display: flex; align-items: center; gap: inherit; }
.when select { width: auto; max-width: 10rem; text-overflow: ellipsis; }
