select { width: auto; min-width: 0; max-width: 14rem; text-overflow: ellipsis }
button { flex: none }
