select { width: auto; max-width: 14rem; text-overflow: ellipsis }
