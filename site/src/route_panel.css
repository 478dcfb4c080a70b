button { flex: auto; }
