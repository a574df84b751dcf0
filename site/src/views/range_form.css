form { gap: 0.5rem; font-size: 0.88rem; }
input, select { flex: none; width: 6.5rem; }
