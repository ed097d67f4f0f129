.others > * { flex: 1 1 10rem }
