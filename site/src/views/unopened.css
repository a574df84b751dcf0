.alert { flex-wrap: wrap; align-items: center; margin-top: 0.75rem; }
p { flex: 1 1 20rem; margin: 0; }
